// A port's work as single lifts of the crane, and what the ship and the quay hold between them.
import ./ship { Hold }
import ./stacking { Container }
import ./unloading { Removal }
import ./voyage { Call }
import ./wording

pub type Lift =
  | land(Container)
  | shift(Removal)
  | open(Hold)
  | shut(Hold)
  | restow(Container)
  | move(Container)

pub fn Lift.is_extra(self) -> Bool { self is :shift(_) | :restow(_) | :move(_) }

spec fn extras(listed: [Lift]) -> Int { listed.count(lift => lift.is_extra()) }

// The deck is cleared before any lid comes off, and the lids go back before anything stands on
// them.
pub fn lifts(call: Call) -> List<Lift> {
  // The answer sheet lists these, so it shows just as many extra lifts as it counts.
  claim extras(result) == call.extra_lifts()

  var deck = List<Lift>(), below = List<Lift>(), after = List<Lift>()
  for done, removal in call.removals {
    invariant extras(deck) + extras(below) == call.removals[..done].count(it => it.reason != :due)

    lift = if removal.reason == :due { Lift.land(removal.box) } else { Lift.shift(removal) }
    if removal.box.slot.level == :deck { deck.push(lift) } else { below.push(lift) }
  }

  for done, box in call.reloading.restowed {
    invariant extras(deck) + extras(below) + extras(after) == call.shifts().size + done

    if box.slot.level == :deck { after.push(:restow(box)) } else { below.push(:restow(box)) }
  }

  opening = call.opened.map(hold => Lift.open(hold))
  shutting = call.opened.reversed().map(hold => Lift.shut(hold))
  deck + opening + below + shutting + after + call.reloading.moved.map(box => Lift.move(box))
}

pub fn describe(call: Call, lift: Lift) -> Text {
  match lift {
    :land(box) => "Land No. {box.number}, from {box.slot.describe()}."
    :shift(removal) => "Lift No. {removal.box.number} off: it {wording.why_lifted(call, removal)}."
    :open(hold) => "Take off lid {hold.name()}."
    :shut(hold) => "Put lid {hold.name()} back."
    :restow(box) => "Put No. {box.number} back, in {box.slot.describe()}."
    :move(box) =>
      "Move No. {box.number} to {box.slot.describe()}, as its own stack is no longer level."
  }
}

// A hold is `open` from when its lid is hoisted until that's back, and `lids` are on the quay.
pub data Scene {
  aboard: List<Container>,
  landed: List<Container> = [],
  waiting: List<Container> = [],
  open: List<Hold> = [],
  lids: List<Hold> = [],
}

pub fn scene_after(call: Call, done: [Lift]) -> Scene {
  var scene = Scene { aboard: call.arriving }
  for lift in done { scene.apply(lift) }
  scene
}

pub fn Scene.apply(edit self, lift: Lift) {
  @pick_up(lift)
  match lift {
    :land(box) => @landed.push(box)
    :shift(removal) => @waiting.push(removal.box)
    :open(hold) => @lids.push(hold)
    :shut(hold) => @open.retain(it => it != hold)
    :restow(box) | :move(box) => @aboard.push(box)
  }
}

// The first half of a lift, after which its load hangs from the crane.
pub fn Scene.pick_up(edit self, lift: Lift) {
  match lift {
    :land(box) => @aboard.retain(it => it != box)
    :shift(removal) => @aboard.retain(it => it != removal.box)
    :open(hold) => @open.push(hold)
    :shut(hold) => @lids.retain(it => it != hold)
    :restow(box) | :move(box) => @waiting.retain(it => it.number != box.number)
  }
}
