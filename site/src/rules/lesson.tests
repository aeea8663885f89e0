import random
import ./helpers {
  at, baltic, kiel, low_deck, oslo, oslo_then_riga, random_lesson, riga, roomy, stack, stow_of,
  tilting_cargo,
}
import ./samples
import ./ship { Bay, Slot }

test "a removed port's cargo goes to the next port, or to the one before the last" {
  var changed = copy samples.odd_pair
  changed.remove_port(:disc)
  expect changed.stow.boxes.count(box => box.port == :triangle) == 4 + 3
  changed.remove_port(:square)
  expect changed.stow.boxes.count(box => box.port == :triangle) == 11
  changed.remove_port(:triangle)
  expect changed.route.map(port => port.label()) == ["Mombasa"]
}

test "a new port takes a free mark, while there is one" {
  var changed = copy samples.buried_box
  changed.remove_port(:disc)
  for _ in 0..9 { changed.add_port() }
  expect changed.route.map(port => port.mark)
    == [:triangle, :disc, :square, :diamond, :star, :cross]
}

test "cargo for a port that's off the route is refused" {
  var changed = copy samples.empty_ship
  changed.change_stow(stow => stow.place(stow.open_slots(:long)[0], :star, 10))
  expect changed == samples.empty_ship
}

test "the edition follows the cargo and the route, but not the title" {
  var changed = copy samples.buried_box
  changed.title = "Another"
  expect changed.edition() == samples.buried_box.edition()
  changed.change_route(route => route.reverse())
  reversed = changed.edition()
  changed.change_stow(stow => stow.remove(7))
  expect Set.of([samples.buried_box.edition(), reversed, changed.edition()]).size == 3
}

test "a container that's taken off and loaded again leaves the edition as it was" {
  var changed = copy samples.under_the_hatch
  changed.change_stow(stow => stow.remove(3))
  changed.change_stow(stow => stow.place(at(:hold, 0, 1, :whole), :square, 18))
  expect changed.edition() == "7296EF" and samples.under_the_hatch.edition() == "7296EF"
}

test "the edition is the same for the same cargo, whichever stack was loaded last" (seed: u32) {
  original = random_lesson(seed, 12)
  for chosen in original.stow.boxes {
    stack = original.stow.boxes.filter(box => box.slot.shares_stack(chosen.slot))
    var changed = copy original
    for box in reverse stack { changed.change_stow(stow => stow.remove(box.number)) }
    expect changed.stow.boxes.size == original.stow.boxes.size - stack.size
    for box in stack {
      changed.change_stow(stow => stow.place(box.slot, box.port, box.tonnes))
    }

    expect Set.of(changed.stow.boxes) == Set.of(original.stow.boxes)
    expect changed.edition() == original.edition()
  }
}

// Opens a saved copy whose containers are listed like this.
fn relisted(original: Lesson, boxes: List<Container>) -> Lesson {
  file = json.encode(original).replace(json.encode(original.stow.boxes), json.encode(boxes))
  expect file.contains(json.encode(boxes))
  json.decode<Lesson>(file)
}

test "a file that lists its containers backwards has the same edition" {
  original = oslo_then_riga([low_deck], tilting_cargo)
  expect original.edition() == "83F5DC"
  expect relisted(original, original.stow.boxes.reversed()).edition() == "83F5DC"
}

test "however a file lists its containers, it has the same edition and tallies" (seed: u32) {
  original = random_lesson(seed, 20)
  var rng = random.new(seed), boxes = copy original.stow.boxes
  rng.shuffle(edit boxes)
  opened = relisted(original, boxes)
  expect opened.edition() == original.edition()

  expected = voyage.sail(original.stow, original.route)
  for index, call in voyage.sail(opened.stow, opened.route) {
    expect call.extra_lifts() == expected[index].extra_lifts()
    expect Set.of(call.departing) == Set.of(expected[index].departing)
  }
}

fn edition_of(route: [Port], bays: [Bay], boxes: [Container]) -> Text {
  var cargo = stow_of(bays, [])
  expect cargo.rearrange(bays, boxes, [])
  (Lesson.of("", "", "", route, cargo) else panic("a port is missing")).edition()
}

test "changing any one thing about a bay, a container or a port of call changes the edition" {
  (oban, wick) = (Port { mark: :disc, name: "Oban" }, Port { mark: :star, name: "Wick" })
  bay = Bay { rows: 3, hold_tiers: 2, deck_tiers: 2 }
  box = Container { number: 1, port: :disc, tonnes: 10, slot: at(:hold, 0, 0, :whole) }
  var codes = List<Text>()
  codes.push(edition_of([oban, wick], [bay, bay], [box]))
  codes.push(edition_of([oban, wick], [bay, bay, bay], [box]))
  for other in [
    Bay { ..bay, split: 1 },
    Bay { ..bay, split: 2 },
    Bay { ..bay, rows: 4 },
    Bay { ..bay, hold_tiers: 3 },
    Bay { ..bay, deck_tiers: 3 },
  ] {
    codes.push(edition_of([oban, wick], [other, bay], [box]))
    codes.push(edition_of([oban, wick], [bay, other], [box]))
  }

  for other in [
    Container { ..box, number: 2 },
    Container { ..box, port: :star },
    Container { ..box, tonnes: 11 },
    Container { ..box, height: :high_cube },
    Container { ..box, slot: Slot { ..box.slot, bay: 1 } },
    Container { ..box, slot: Slot { ..box.slot, row: 1 } },
    Container { ..box, slot: Slot { ..box.slot, level: :deck } },
    Container { ..box, slot: Slot { ..box.slot, span: :fore } },
    Container { ..box, slot: Slot { ..box.slot, span: :aft } },
  ] {
    codes.push(edition_of([oban, wick], [bay, bay], [other]))
  }

  upper = Container { ..box, number: 2, slot: Slot { ..box.slot, tier: 1 } }
  swapped = [Container { ..box, slot: upper.slot }, Container { ..upper, slot: box.slot }]
  codes.push(edition_of([oban, wick], [bay, bay], [box, upper]))
  codes.push(edition_of([oban, wick], [bay, bay], swapped))
  codes.push(edition_of([oban], [bay, bay], [box]))
  codes.push(edition_of([wick, oban], [bay, bay], [box]))
  codes.push(edition_of([oban, Port { ..wick, name: "Ayr" }], [bay, bay], [box]))
  codes.push(edition_of([oban, Port { ..wick, mark: :cross }], [bay, bay], [box]))
  expect Set.of(codes).size == codes.size
}

// If this fails, card that's already been printed no longer matches a new answer sheet.
test "a saved lesson keeps its edition" {
  saved = """
    \{"title":"","brief":"","home":"Leith","route":[\{"mark":"disc","name":"Oban"}],
    "stow":\{"bays":[\{"rows":2,"hold_tiers":1,"deck_tiers":1,"split":1}],
    "boxes":[\{"number":1,"port":"disc","tonnes":9,
    "slot":\{"bay":0,"row":1,"level":"hold","tier":0,"span":"aft"}}]}}
    """
  expect json.decode<Lesson>(saved).edition() == "E49FD9"
}

test "later cargo is refused unless it's bound for a later port" {
  original = baltic([roomy], [], [])
  var changed = copy original
  (from, port) = each((oslo, oslo), (riga, oslo), (oslo, Mark.star), (Mark.star, kiel))
  changed.change_stow(stow => stow.book(from, stack(:hold, 0, :whole), port, 10))
  expect changed == original
}

test "changing any one thing about a later container changes the edition" {
  original = baltic([roomy, roomy], [], [(oslo, stack(:hold, 0, :fore), kiel)])
  var codes = Set.of([original.edition(), baltic([roomy, roomy], [], []).edition()])
  for (before, after) in [
    (`"number":1`, `"number":2`),
    (`"from":"disc"`, `"from":"triangle"`),
    (`"port":"square"`, `"port":"triangle"`),
    (`"tonnes":10`, `"tonnes":11`),
    (`"bay":0`, `"bay":1`),
    (`"row":0`, `"row":1`),
    (`"hold"`, `"deck"`),
    (`"fore"`, `"aft"`),
    (`"fore"`, `"whole"`),
    (`"fore"}`, `"whole"},"height":"high_cube"`),
  ] {
    expect codes.add(json.decode<Lesson>(json.encode(original).replace(before, after)).edition())
  }
}

test "the edition follows the order of turns in a stack, but not how a file lists or numbers them" {
  original = baltic([roomy], [], [(oslo, stack(:hold, 0, :whole), kiel); 3])
  (text, later) = (json.encode(original), original.stow.later)
  backwards = text.replace(json.encode(later), json.encode(later.reversed()))
  for file in [
    backwards,
    backwards.replace(`"turn":2`, `"turn":1`),
    text.replace(`"turn":2`, `"turn":9`),
  ] {
    opened = json.decode<Lesson>(file)
    expect opened != original and opened.edition() == original.edition()
    expect opened.stow.cargo_from(oslo) == original.stow.cargo_from(oslo)
  }

  expect json.decode<Lesson>(text.replace(`"turn":1`, `"turn":9`)).edition() != original.edition()
}

// Names that could be taken for one another, as they're typed and as a student sees them.
table Spelling  | typed: Str             | seen: Str {
  plain         | "Bergen"               | "Bergen"
  padded        | " Bergen "             | "Bergen"
  pasted        | "Ber\u{ad}gen\u{200e}" | "Bergen"
  capitals      | "BERGEN"               | "BERGEN"
  with_disc     | "Bergen (disc)"        | "Bergen (disc)"
  with_square   | "Bergen (square)"      | "Bergen (square)"
  one_space     | "Port Disc"            | "Port Disc"
  two_spaces    | "Port  Disc"           | "Port Disc"
  fixed_space   | "Port\u{a0}Disc"       | "Port Disc"
  whole_accent  | "M\u{e1}laga"          | "M\u{e1}laga"
  loose_accent  | "Ma\u{301}laga"        | "M\u{e1}laga"
  home_fallback | "the home port"        | "the home port"
  blank         | ""                     | ""
}

fn as_seen(name: Str) -> Text {
  var seen = Text(name)
  for it in Spelling.all {
    if it.typed != it.seen { seen = seen.replace(it.typed, it.seen) }
  }

  seen
}

test "no two calls read alike, and only one that could be mistaken has its mark in words" (
  home: Spelling,
  calls: [Spelling; 4],
) {
  route = List.filled_by(4, i => Port { mark: Mark.all[i], name: calls[i].typed })
  shown = Lesson.of("", "", home.typed, route, stow_of([roomy], [])) else panic("it has no route")
  home_seen = if home == :blank { "the home port" } else { home.seen }
  expect as_seen(shown.loading_port_name(none)) == home_seen

  named = route.map(port => as_seen(shown.loading_port_name(port.mark)))
  expect Set.of(named).size == 4
  own = route.map(port => as_seen(port.label()))
  for i, port in route {
    others = [home_seen] + own[..i] + own[i + 1..] + named[..i] + named[i + 1..]
    expect named[i] == (if others.has(own[i]) { "{own[i]} ({port.mark.name})" } else { own[i] })
  }
}
