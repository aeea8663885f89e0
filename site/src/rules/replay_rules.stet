// What `lifts` claims, and the proof that a student could follow it without a lid being in the way.
part of replay

spec fn extras(listed: [Lift]) -> Int { listed.count(lift => lift.is_extra()) }

spec fn count_on(boxes: [Container], level: Level) -> Int {
  boxes.count(box => box.slot.level == level)
}

spec fn count_back(done: Reloading, level: Level) -> Int {
  count_on(done.restowed, level) + count_on(done.moved, level)
}

spec fn times_opened(listed: [Lift], hold: Hold) -> Int {
  listed.count(lift => lift == :open(hold))
}

spec fn taken_off(lift: Lift) -> Removal? {
  match lift {
    :land(box) => Removal { box, reason: :due }
    :shift(removal) => removal
    else => none
  }
}

spec fn put_on(lift: Lift) -> Container? {
  if lift is :restow(box) | :move(box) | :load(box) { box } else { none }
}

spec fn those_on(boxes: [Container], level: Level) -> [Container] {
  boxes.filter(box => box.slot.level == level)
}

spec fn back_on(done: Reloading, level: Level) -> [Container] {
  those_on(done.restowed, level) + those_on(done.moved, level)
}

spec fn settled_on(call: Call, level: Level) -> [Container] {
  back_on(call.loading.first_try, level)
    + those_on(call.loaded(), level)
    + back_on(call.loading.second_try, level)
}

spec fn is_called_for(call: Call, lift: Lift) -> Bool {
  match lift {
    :land(box) => call.removals.has(Removal { box, reason: :due })
    :shift(removal) => removal.reason != :due and call.removals.has(removal)
    :open(hold) | :shut(hold) => call.opened.has(hold)
    :restow(box) =>
      call.loading.first_try.restowed.has(box) or call.loading.second_try.restowed.has(box)
    :move(box) => call.loading.first_try.moved.has(box) or call.loading.second_try.moved.has(box)
    :load(box) => call.loaded().has(box)
  }
}

spec fn is_whole_job(call: Call, listed: [Lift]) -> Bool {
  opaque

  every lift: Lift { listed.has(lift) == is_called_for(call, lift) }
}

spec fn stage(lift: Lift) -> Int {
  match lift {
    :land(box) => if box.slot.level == :deck { 0 } else { 2 }
    :shift(removal) => if removal.box.slot.level == :deck { 0 } else { 2 }
    :open(_) => 1
    :restow(box) | :move(box) | :load(box) => if box.slot.level == :hold { 3 } else { 5 }
    :shut(_) => 4
  }
}

spec fn is_in_stages(listed: [Lift]) -> Bool {
  opaque

  every later in 0..listed.size {
    every earlier in 0..later { stage(listed[earlier]) <= stage(listed[later]) }
  }
}

spec fn is_lid_off(done: [Lift], hold: Hold) -> Bool {
  done.has(:open(hold)) and not done.has(:shut(hold))
}

// A slot in a hold needs its lid to be off, and one on deck needs it to be on.
spec fn can_reach(call: Call, done: [Lift], slot: Slot) -> Bool {
  (slot.level == :hold) == any hold in call.opened { hold.serves(slot) and is_lid_off(done, hold) }
}

// All that arrived on the lid has come off, and nothing has been put on deck since.
spec fn is_lid_clear(call: Call, done: [Lift], hold: Hold) -> Bool {
  (every lift in done {
    if lift is :restow(box) | :move(box) | :load(box) { box.slot.level == :hold }
  })
    and every box in call.arriving {
      if box.slot.level == :deck and hold.serves(box.slot) {
        any lift in done { taken_off(lift) is some(removal) and removal.box == box }
      }
    }
}

spec fn lids_allow(call: Call, done: [Lift], next: Lift) -> Bool {
  match next {
    :land(box) | :restow(box) | :move(box) | :load(box) => can_reach(call, done, box.slot)
    :shift(removal) => can_reach(call, done, removal.box.slot)
    :open(hold) => is_lid_clear(call, done, hold)
    :shut(hold) => is_lid_clear(call, done, hold) and done.has(:open(hold))
  }
}

spec fn is_stage(call: Call, listed: [Lift], number: Int) -> Bool {
  opaque

  every lift: Lift {
    listed.has(lift) == (is_called_for(call, lift) and stage(lift) == number)
  }
}

proof fn levels_add_up(boxes: [Container]) {
  claim count_on(boxes, :hold) + count_on(boxes, :deck) == boxes.size
}

proof fn deck_then_holds(lifted: [Removal]) {
  require is_deck_first(lifted)
  claim lifted.filter(it => it.box.slot.level == :deck)
      + lifted.filter(it => it.box.slot.level == :hold)
    == lifted

  if not lifted.is_empty() { deck_then_holds(lifted[..lifted.size - 1]) }
}

proof fn takes_nothing_off(call: Call, before: [Lift], next: [Lift], number: Int) {
  require is_stage(call, next, number) and number != 0 and number != 2
  claim (before + next).filter_map(taken_off) == before.filter_map(taken_off)

  prove every lift in next { taken_off(lift) is none }
}

proof fn puts_nothing_on(call: Call, listed: [Lift], number: Int) {
  require is_stage(call, listed, number) and number != 3 and number != 5
  claim listed.filter_map(put_on).is_empty()
}

proof fn puts_join(call: Call, a: [Lift], b: [Lift], c: [Lift], d: [Lift], e: [Lift], f: [Lift]) {
  require is_stage(call, a, 0)
    and is_stage(call, b, 1)
    and is_stage(call, c, 2)
    and is_stage(call, e, 4)
  claim (a + b + c + d + e + f).filter_map(put_on) == d.filter_map(put_on) + f.filter_map(put_on)

  // The other four stages only take containers off, or move lids.
  puts_nothing_on(call, a, 0)
  puts_nothing_on(call, b, 1)
  puts_nothing_on(call, c, 2)
  puts_nothing_on(call, e, 4)
}

proof fn stages_join(call: Call, a: [Lift], b: [Lift], c: [Lift], d: [Lift], e: [Lift], f: [Lift]) {
  require is_stage(call, a, 0) and is_stage(call, b, 1) and is_stage(call, c, 2)
  require is_stage(call, d, 3) and is_stage(call, e, 4) and is_stage(call, f, 5)
  claim is_whole_job(call, a + b + c + d + e + f)
  claim is_in_stages(a + b + c + d + e + f)
  claim every hold: Hold {
    times_opened(a + b + c + d + e + f, hold) == times_opened(b, hold)
  } by {
    prove not a.has(:open(hold)) and not (c + d + e + f).has(:open(hold))
  }

  claim (a + b + c + d + e + f).filter_map(taken_off)
      == a.filter_map(taken_off) + c.filter_map(taken_off) by {
    takes_nothing_off(call, a + b + c, d, 3)
  }
}

proof fn stages_suit_the_lids(call: Call, listed: [Lift], at: Int) {
  require is_whole_job(call, listed)
  require is_in_stages(listed) and 0 <= at < listed.size
  claim lids_allow(call, listed[..at], listed[at])

  spec done = listed[..at]
  prove is_called_for(call, listed[at])
  prove every lift: Lift {
    if is_called_for(call, lift) and stage(lift) < stage(listed[at]) { done.has(lift) }
  }

  prove every it in call.removals {
    if it.box.slot.level == :deck and stage(listed[at]) > 0 {
      done.has(:land(it.box)) or done.has(:shift(it))
    }
  }
}
