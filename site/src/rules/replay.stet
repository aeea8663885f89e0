// A port's work as single lifts of the crane, and what the ship and the quay hold between them.
import ./reloading { Reloading }
import ./ship { Hold, Level, Slot }
import ./stacking { Container }
import ./unloading { Removal, is_deck_first }
import ./voyage { Call }
import ./wording

part replay_rules

pub type Lift =
  | land(Container)
  | shift(Removal)
  | open(Hold)
  | shut(Hold)
  | restow(Container)
  | move(Container)
  | load(Container)

pub fn Lift.is_extra(self) -> Bool { self is :shift(_) | :restow(_) | :move(_) }

// The deck is cleared before any lid comes off, and the lids go back before anything stands on
// them.
pub fn lifts(call: Call) -> List<Lift> {
  // The answer sheet lists these, so it shows just as many extra lifts as it counts.
  claim extras(result) == call.extra_lifts()

  // They're all of the port's work and nothing else, with the removals in their proper order.
  claim is_whole_job(call, result)
  claim result.size == call.removals.size + 2 * call.opened.size + call.put_aboard().size
  claim result.filter_map(taken_off) == call.removals
  claim is_in_stages(result)

  // The holds and then the deck are filled in the order that `sail` proves to be from the bottom
  // up.
  claim result.filter_map(put_on) == settled_on(call, :hold) + settled_on(call, :deck)

  // No lid comes off twice.
  claim every hold: Hold { times_opened(result, hold) <= 1 }

  // Nobody is told to reach through a lid, to move one that's loaded, or to stand a container on
  // one that's ashore.
  claim every at in 0..result.size { lids_allow(call, result[..at], result[at]) } by {
    stages_suit_the_lids(call, result, at)
  }

  deck = lifts_off(call.removals, :deck)
  opening = call.opened.map(hold => Lift.open(hold))
  below = lifts_off(call.removals, :hold)
  into_holds = lifts_on(call, :hold)
  shutting = call.opened.reversed().map(hold => Lift.shut(hold))
  onto_deck = lifts_on(call, :deck)
  prove is_stage(call, deck, 0)
  prove is_stage(call, opening, 1)
  prove is_stage(call, below, 2)
  prove is_stage(call, shutting, 4)
  prove extras(deck) + extras(below) == call.shifts().size
  prove deck.size + below.size == call.removals.size
  proof levels_add_up(call.loading.first_try.restowed)
  proof levels_add_up(call.loading.first_try.moved)
  proof levels_add_up(call.loading.second_try.restowed)
  proof levels_add_up(call.loading.second_try.moved)
  proof levels_add_up(call.loaded())
  prove extras(opening) == 0 and extras(shutting) == 0
  prove every hold: Hold {
    times_opened(opening, hold) == call.opened.count(it => it == hold)
  }

  proof deck_then_holds(call.removals)
  proof puts_join(call, deck, opening, below, into_holds, shutting, onto_deck)
  proof stages_join(call, deck, opening, below, into_holds, shutting, onto_deck)
  deck + opening + below + into_holds + shutting + onto_deck
}

fn lifts_off(removals: [Removal], level: Level) -> List<Lift> {
  claim result.filter_map(taken_off) == removals.filter(it => it.box.slot.level == level)
  claim extras(result) == removals.count(it => it.box.slot.level == level and it.reason != :due)

  removals
    .filter(it => it.box.slot.level == level)
    .map(it => if it.reason == :due { Lift.land(it.box) } else { Lift.shift(it) })
}

// They go aboard in the order that their places were settled.
fn lifts_on(call: Call, level: Level) -> List<Lift> {
  claim result.filter_map(put_on) == settled_on(call, level)
  claim is_stage(call, result, if level == :hold { 3 } else { 5 })
  claim result.size
    == count_back(call.loading.first_try, level)
      + count_on(call.loaded(), level)
      + count_back(call.loading.second_try, level)
  claim extras(result)
    == count_back(call.loading.first_try, level) + count_back(call.loading.second_try, level)

  lifts_back(call.loading.first_try, level)
    + lifts_in(call.loaded(), level)
    + lifts_back(call.loading.second_try, level)
}

fn lifts_in(loaded: [Container], level: Level) -> List<Lift> {
  claim result.filter_map(put_on) == those_on(loaded, level)
  claim extras(result) == 0 and result.size == count_on(loaded, level)
  claim every lift: Lift {
    result.has(lift) == (lift is :load(box) and box.slot.level == level and loaded.has(box))
  }

  on_level(loaded, level).map(box => Lift.load(box))
}

fn lifts_back(done: Reloading, level: Level) -> List<Lift> {
  claim result.filter_map(put_on) == back_on(done, level)
  claim extras(result) == result.size and result.size == count_back(done, level)
  claim every lift: Lift {
    result.has(lift) == match lift {
      :restow(box) => box.slot.level == level and done.restowed.has(box)
      :move(box) => box.slot.level == level and done.moved.has(box)
      else => false
    }
  }

  on_level(done.restowed, level).map(box => Lift.restow(box))
    + on_level(done.moved, level).map(box => Lift.move(box))
}

fn on_level(boxes: [Container], level: Level) -> List<Container> {
  boxes.filter(box => box.slot.level == level)
}

pub fn describe(call: Call, lift: Lift) -> Text {
  match lift {
    :land(box) => "Land No. {box.number}, from {box.slot.describe()}."
    :shift(removal) => "Lift No. {removal.box.number} off: it {wording.why_lifted(call, removal)}."
    :open(hold) => "Take off lid {hold.name()}."
    :shut(hold) => "Put lid {hold.name()} back."
    :restow(box) => "Put No. {box.number} back, in {box.slot.describe()}."
    :move(box) =>
      "Move No. {box.number} to {box.slot.describe()}, as {wording.why_moved(call, box)}."
    :load(box) => "Load No. {box.number}, in {box.slot.describe()}."
  }
}

// A hold is `open` from when its lid is hoisted until that's back, and `lids` are on the quay.
// `to_load` is the part of the port's new cargo that's still there too.
pub data Scene {
  aboard: List<Container>,
  landed: List<Container> = [],
  waiting: List<Container> = [],
  to_load: List<Container>,
  open: List<Hold> = [],
  lids: List<Hold> = [],
}

pub fn scene_after(call: Call, done: [Lift]) -> Scene {
  var scene = Scene { aboard: call.arriving, to_load: call.new_cargo }
  for lift in done { scene.apply(lift) }
  scene
}

pub fn Scene.apply(edit self, lift: Lift) {
  @pick_up(lift)
  match lift {
    :land(box) => @landed.push(box)
    :shift(removal) => @waiting.push(removal.box)
    :open(hold) => @lids.push(hold)
    :shut(hold) => @open.retain(it => it != hold)
    :restow(box) | :move(box) | :load(box) => @aboard.push(box)
  }
}

// The first half of a lift, after which its load hangs from the crane.
pub fn Scene.pick_up(edit self, lift: Lift) {
  match lift {
    :land(box) => @aboard.retain(it => it != box)
    :shift(removal) => @aboard.retain(it => it != removal.box)
    :open(hold) => @open.push(hold)
    :shut(hold) => @lids.retain(it => it != hold)
    :restow(box) | :move(box) => @waiting.retain(it => it.number != box.number)
    :load(box) => @to_load.retain(it => it.number != box.number)
  }
}
