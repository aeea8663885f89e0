// Puts a voyage into words, in the same way on the screen and on paper.
import ./consignment { Consignment }
import ./lading { Fate, Outcome }
import ./lesson { Lesson }
import ./naming
import ./stacking { Container }
import ./unloading { Removal }
import ./voyage { Call }

pub fn why_lifted(call: Call, removal: Removal) -> Text {
  match removal.reason {
    :due => "is for this port"
    :overstow(blocked) => "stands over No. {blocked}"
    :hatch(blocked) => {
      lid = call.opened.first_where(hold => hold.serves(removal.box.slot))
        else panic("its lid is shut")
      "is on lid {lid.name()}, which must come off for No. {blocked}"
    }
  }
}

// New cargo may have levelled or filled its stack by the time that it's moved.
pub fn why_moved(call: Call, box: Container) -> Str {
  lifted = call.removals.first_where(it => it.box.number == box.number) else panic("it's aboard")
  if call.loaded().any(new => new.slot.shares_stack(lifted.box.slot)) {
    "its own stack had no level place when its turn came"
  } else {
    "its own stack is no longer level"
  }
}

table describe(fate: Fate) -> Str {
  :loaded  => "it has a place"
  :full    => "its stack is full"
  :uneven  => "its stack is uneven when its turn comes"
  :on_long => "it is short, and would stand on a long one"
}

// A sentence for each thing that happens to one container.
pub fn story(lesson: Lesson, calls: [Call], number: Int) -> List<Text> {
  var lines = List<Text>()
  if lesson.stow.loading_port(number) is none {
    lines.push("Loaded at {naming.in_words(lesson, none)}.")
  }

  for call in calls {
    name = naming.in_words(lesson, call.port.mark)
    if call.loading.outcomes.first_where(it => it.box.number == number) is some(tried) {
      lines.push(match tried.fate {
        :loaded => "Loaded at {name}."
        else => "To be loaded at {name}, but shut out: {describe(tried.fate)}."
      })
    }

    removal = call.removals.first_where(it => it.box.number == number) else continue
    lines.push(match removal.reason {
      :due => "Landed at {name}."
      else => "Shifted at {name}: it {why_lifted(call, removal)}."
    })

    if call.stranded().any(box => box.number == number) {
      lines.push("Left on the quay there, for want of a level place.")
    }
  }

  lines
}

pub fn stranded(box: Container) -> Text {
  "No. {box.number} then has no level place, and is left on the quay."
}

pub fn shut_out(tried: Outcome) -> Text {
  "No. {tried.box.number} is shut out: {describe(tried.fate)}."
}

// A sentence for each container that she should have sailed with, and didn't.
pub fn left_behind(call: Call) -> List<Text> {
  call.shut_out().map(shut_out) + call.stranded().map(stranded)
}

// Names all that the voyage leaves ashore or shuts out, or gives none if it delivers everything.
pub fn undelivered(calls: [Call]) -> Text? {
  ashore = calls.flat_map(call => call.stranded() + call.shut_out().map(it => it.box))
  say(names_of(ashore.map(box => box.number)), "never reaches its port", "never reach their ports")
}

// A notice has room for only so many, and counts the rest.
const most_named = 20

pub fn say_of(numbers: [Int], one: Str, several: Str) -> Text? {
  var names = names_of(numbers)
  if names.size > most_named {
    names.truncate(most_named)
    names.push("{numbers.size - most_named} more")
  }

  say(names, one, several)
}

fn names_of(numbers: [Int]) -> List<Text> { numbers.sorted().map(number => "No. {number}") }

// Joins the names, and goes on with the words for one or for several.
fn say(take names: List<Text>, one: Str, several: Str) -> Text? {
  last = try names.pop()
  if names.is_empty() { return "{last} {one}" }
  "{names.join(", ")} and {last} {several}"
}

pub fn length_of(box: Consignment) -> Text {
  if box.height == :high_cube { "{box.length().name}, HC" } else { box.length().name }
}

pub fn number_list(boxes: [Container]) -> Text {
  if boxes.is_empty() { return "none" }
  boxes.map(box => box.number).sorted().map(number => "{number}").join(", ")
}

pub fn extra_lifts(count: Int) -> Text {
  if count == 0 { "no extra lifts" } else { count.with_noun("extra lift", "extra lifts") }
}
