// What `sail` claims of each call, and then the lemmas that `work` needs to prove it.
part of voyage

spec fn clears_lids(aboard: [Container], lifted: [Removal], opened: [Hold]) -> Bool {
  every hold in opened {
    every box in aboard {
      if box.slot.level == :deck and hold.serves(box.slot) {
        any it in lifted { it.box == box }
      }
    }
  }
}

spec fn unloads_rightly(bays: [Bay], call: Call) -> Bool {
  opaque

  are_just_those_needed(bays, call.arriving, call.port.mark, call.planned, call.removals)
    and is_top_down(bays, call.removals)
    and every it in call.removals {
      is_true_reason(bays, call.arriving, call.port.mark, call.planned, it.box, it.reason)
    }
}

// No container is landed at the wrong port, or carried past its own.
spec fn lands_what_is_due(call: Call) -> Bool {
  (every box in call.discharged() { box.port == call.port.mark })
    and (every box in call.stranded() { box.port != call.port.mark })
    and every box in call.departing { box.port != call.port.mark }
}

spec fn is_in_hold(slot: Slot, hold: Hold) -> Bool {
  slot.level == :hold and slot.bay == hold.bay and 0 <= slot.row - hold.first_row < hold.rows
}

spec fn has_work(aboard: [Container], port: Mark, planned: [Container], hold: Hold) -> Bool {
  (any box in aboard { box.port == port and is_in_hold(box.slot, hold) })
    or any box in planned { is_in_hold(box.slot, hold) }
}

// Each hold that has cargo for this port, or is to get some here, is opened once, and no other is.
spec fn opens_just_what_it_must(bays: [Bay], call: Call) -> Bool {
  opaque

  every hold: Hold {
    call.opened.count(it => it == hold)
      == Int(is_hold_of(bays, hold) and has_work(call.arriving, call.port.mark, call.planned, hold))
  }
}

// Each container that's in the way costs two extra lifts, or one if it can't be put back.
spec fn counts_every_extra_lift(bays: [Bay], call: Call) -> Bool {
  opaque

  (aboard, here) = (call.arriving, call.port.mark)
  in_the_way =
    aboard.count(box => box.port != here and must_lift(bays, aboard, here, call.planned, box))
  call.extra_lifts() == 2 * in_the_way - call.stranded().size
}

spec fn reloads_by_the_rules(bays: [Bay], call: Call) -> Bool {
  opaque

  (shifted, done) = (call.shifts().map(it => it.box).reversed(), call.reloading)
  left = call.arriving.filter(
    box => not must_lift(bays, call.arriving, call.port.mark, call.planned, box)
  )
  call.departing == left + done.restowed + done.moved
    and keeps_to_own_stacks(bays, call.departing, shifted, done)
    and keeps_order(shifted, done.restowed)
    and fills_places_in_turn(bays, call.opened, call.departing, done.moved, done.stranded)
}

// She never sails without a container that could have stood on deck, or in a hold that was open.
spec fn strands_only_for_want_of_room(bays: [Bay], call: Call) -> Bool {
  opaque

  every box in call.stranded() {
    every slot: Slot {
      if slot.span.length == box.length() and is_open(slot, bays, call.departing) {
        slot.level == :hold and every hold in call.opened { not hold.serves(slot) }
      }
    }
  }
}

spec fn loses_nothing(call: Call) -> Bool {
  every box: Container {
    times_ashore(call, box) + times_in(call.departing, box) == times_in(call.arriving, box)
  }
}

pub spec fn times_ashore(call: Call, box: Container) -> Int {
  times_in(call.discharged(), box) + times_in(call.stranded(), box)
}

proof fn shifted_ones_form_a_queue(
  bays: [Bay],
  aboard: [Container],
  port: Mark,
  planned: [Container],
  lifted: [Removal],
  left: [Container],
  waiting: [Container],
) {
  require is_sound(bays, aboard)
  require are_just_those_needed(bays, aboard, port, planned, lifted) and is_top_down(bays, lifted)
  require left == aboard.filter(box => not must_lift(bays, aboard, port, planned, box))
  require waiting == lifted.filter(it => it.reason != :due).map(it => it.box).reversed()
  claim is_queue_for(bays, left, waiting)

  spec boxes = lifted.map(it => it.box)
  prove every box in boxes {
    aboard.has(box) and must_lift(bays, aboard, port, planned, box)
  }

  prove every box in boxes { boxes.count(it => it.number == box.number) <= 1 }
  prove every later in 0..boxes.size {
    every earlier in 0..later { boxes[later].number != boxes[earlier].number }
  }

  prove every later in 0..lifted.size {
    every earlier in 0..later { goes_before(lifted[later].box, lifted[earlier].box) }
  }

  spec shifts = lifted.filter(it => it.reason != :due)
  prove every later in 0..shifts.size {
    every earlier in 0..later { goes_before(shifts[later].box, shifts[earlier].box) }
  }

  prove every box in waiting { boxes.has(box) }
  prove every box in boxes {
    every other in left { goes_before(other, box) }
  }
}

spec fn are_lids_for(
  bays: [Bay],
  aboard: [Container],
  port: Mark,
  planned: [Container],
  opened: [Hold],
) -> Bool {
  opaque

  every box in aboard {
    if must_lift(bays, aboard, port, planned, box) {
      is_reachable(opened, box.slot)
    } else {
      box.slot.level == :hold or every hold in opened { not hold.serves(box.slot) }
    }
  }
}

proof fn lids_match_removals(
  bays: [Bay],
  aboard: [Container],
  port: Mark,
  planned: [Container],
  lifted: [Removal],
  opened: [Hold],
) {
  require are_just_those_needed(bays, aboard, port, planned, lifted)
    and are_lids_for(bays, aboard, port, planned, opened)
  claim clears_lids(aboard, lifted, opened)
  claim every it in lifted { is_reachable(opened, it.box.slot) }
}
