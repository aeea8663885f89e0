// What `sail` claims of each call, and then the lemmas that `work` needs to prove it.
part of voyage

spec fn clears_lids(aboard: [Container], lifted: [Removal], opened: [Hold]) -> Bool {
  every hold in opened {
    every box in aboard {
      if box.slot.level == :deck and hold.serves(box.slot) {
        any it in lifted { it.box == box }
      }
    }
  }
}

spec fn unloads_rightly(bays: [Bay], call: Call) -> Bool {
  opaque

  are_just_those_needed(bays, call.arriving, call.port.mark, call.new_cargo, call.removals)
    and is_top_down(bays, call.removals)
    and every it in call.removals {
      is_true_reason(bays, call.arriving, call.port.mark, call.new_cargo, it.box, it.reason)
    }
}

// No container is landed at the wrong port, or carried past its own.
spec fn lands_what_is_due(call: Call) -> Bool {
  (every box in call.discharged() { box.port == call.port.mark })
    and (every box in call.stranded() { box.port != call.port.mark })
    and every box in call.departing { box.port != call.port.mark }
}

spec fn is_in_hold(slot: Slot, hold: Hold) -> Bool {
  slot.level == :hold and slot.bay == hold.bay and 0 <= slot.row - hold.first_row < hold.rows
}

spec fn has_work(aboard: [Container], port: Mark, new_cargo: [Container], hold: Hold) -> Bool {
  (any box in aboard { box.port == port and is_in_hold(box.slot, hold) })
    or any box in new_cargo { is_in_hold(box.slot, hold) }
}

// Each hold that has cargo for this port, or is to get some here, is opened once, and no other is.
spec fn opens_just_what_it_must(bays: [Bay], call: Call) -> Bool {
  opaque

  every hold: Hold {
    call.opened.count(it => it == hold) == Int(
      is_hold_of(bays, hold) and has_work(call.arriving, call.port.mark, call.new_cargo, hold)
    )
  }
}

// Each container that's in the way costs two extra lifts, or one if it can't be put back.
spec fn counts_every_extra_lift(bays: [Bay], call: Call) -> Bool {
  opaque

  (aboard, here) = (call.arriving, call.port.mark)
  in_the_way =
    aboard.count(box => box.port != here and must_lift(bays, aboard, here, call.new_cargo, box))
  call.extra_lifts() == 2 * in_the_way - call.stranded().size
}

spec fn reloads_by_the_rules(bays: [Bay], call: Call) -> Bool {
  opaque

  shifted = call.shifts().map(it => it.box).reversed()
  left = call.arriving.filter(
    box => not must_lift(bays, call.arriving, call.port.mark, call.new_cargo, box)
  )
  unloaded = Unloaded { opened: call.opened, left, shifted, new_cargo: call.new_cargo }
  is_loaded_up(bays, unloaded, call.loading, call.departing)
}

// How things stand once the port's cargo is out. Some containers are `left` aboard, and those that
// were `shifted` are on the quay with the new cargo.
spec data Unloaded {
  opened: [Hold],
  left: [Container],
  shifted: [Container],
  new_cargo: [Container],
}

// Each of the three steps is judged on the ship as that step leaves her. Nothing goes aboard under
// a container that's already there.
spec fn is_loaded_up(
  bays: [Bay],
  before: Unloaded,
  done: LoadingUp,
  departing: [Container],
) -> Bool {
  opaque

  LoadingUp { first_try, outcomes, second_try } = done
  settled = before.left + first_try.restowed + first_try.moved
  departing == settled + those_loaded(outcomes) + second_try.restowed + second_try.moved
    and is_put_back(bays, before.opened, settled, before.shifted, first_try)
    and is_loaded_in_turn(bays, settled, before.new_cargo, outcomes)
    and is_put_back(bays, before.opened, departing, first_try.unplaced, second_try)
    and is_bottom_up(departing, before.left.size)
}

spec fn is_put_back(
  bays: [Bay],
  opened: [Hold],
  after: [Container],
  waiting: [Container],
  done: Reloading,
) -> Bool {
  keeps_to_own_stacks(bays, after, waiting, done)
    and keeps_order(waiting, done.restowed)
    and fills_places_in_turn(bays, opened, after, done.moved, done.unplaced)
}

// She never sails without a shifted container that could have stood on deck, or in a hold that was
// open.
spec fn strands_only_for_want_of_room(bays: [Bay], call: Call) -> Bool {
  have_no_room(bays, call.opened, call.departing, call.stranded())
}

spec fn have_no_room(
  bays: [Bay],
  opened: [Hold],
  departing: [Container],
  stranded: [Container],
) -> Bool {
  opaque

  every box in stranded {
    every slot: Slot {
      if slot.span.length == box.length() and is_open(slot, bays, departing) {
        slot.level == :hold and every hold in opened { not hold.serves(slot) }
      }
    }
  }
}

spec fn loses_nothing(call: Call) -> Bool {
  every box: Container {
    times_ashore(call, box) + times_in(call.departing, box)
      == times_in(call.arriving, box) + times_in(call.new_cargo, box)
  }
}

pub spec fn times_ashore(call: Call, box: Container) -> Int {
  times_in(call.discharged(), box)
    + times_in(call.stranded(), box)
    + times_shut_out(call.loading.outcomes, box)
}

spec fn times_shut_out(tried: [Outcome], box: Container) -> Int {
  tried.count(it => it.fate != :loaded and is_same(it.box, box))
}

spec fn is_among(boxes: [Container], box: Container) -> Bool {
  any other in boxes { is_same(other, box) }
}

spec fn has_none_for(boxes: [Container], port: Mark) -> Bool {
  every box in boxes { box.port != port }
}

spec fn count_put_back(done: Reloading) -> Int { done.restowed.size + done.moved.size }

spec fn can_be_put_back(opened: [Hold], done: Reloading) -> Bool {
  (every box in done.restowed { is_reachable(opened, box.slot) })
    and every box in done.moved { is_reachable(opened, box.slot) }
}

// Nothing is loaded, or tried, in a hold whose lid is on.
spec fn reaches_every_slot(opened: [Hold], done: LoadingUp) -> Bool {
  can_be_put_back(opened, done.first_try)
    and can_be_put_back(opened, done.second_try)
    and every it in done.outcomes { is_reachable(opened, it.box.slot) }
}

spec fn calls_at(route: [Port], mark: Mark) -> Bool {
  any port in route { port.mark == mark }
}

// She calls at each port once, and loads nothing for one that she has already reached.
pub spec fn loads_in_time(route: [Port], bookings: [Booking]) -> Bool {
  every i in 0..route.size {
    not calls_at(route[..i], route[i].mark) and every it in bookings {
      if it.from == route[i].mark { not calls_at(route[..i + 1], it.port) }
    }
  }
}

spec fn has_own_cargo(bookings: [Booking], call: Call) -> Bool {
  opaque

  is_permutation(
    call.new_cargo,
    bookings.filter(it => it.from == call.port.mark).map(it => it.on_quay()),
  )
}

spec fn has_none_early(bookings: [Booking], passed: [Port], aboard: [Container]) -> Bool {
  every it in bookings {
    calls_at(passed, it.from) or every box in aboard { box.number != it.number }
  }
}

spec fn times_booked(bookings: [Booking], passed: [Port], box: Container) -> Int {
  bookings.count(it => calls_at(passed, it.from) and is_same(it.on_quay(), box))
}

proof fn nothing_comes_from_nowhere(call: Call) {
  require loses_nothing(call)
  claim every box in call.departing {
    is_among(call.arriving, box) or is_among(call.new_cargo, box)
  }
}

proof fn each_is_loaded_or_shut_out(tried: [Outcome]) {
  claim every box: Container {
    times_in(those_loaded(tried), box) + times_shut_out(tried, box)
      == times_in(tried.map(it => it.box), box)
  }
}

proof fn is_booked_once(bookings: [Booking], route: [Port], one: Booking) {
  require bookings.has(one) and bookings.count(it => it.number == one.number) == 1
  claim if calls_at(route, one.from) { times_booked(bookings, route, one.on_quay()) == 1 }
}

proof fn adds_own_cargo(bookings: [Booking], route: [Port], at: Size, new_cargo: [Container]) {
  require at < route.size and not calls_at(route[..at], route[at].mark)
  require is_permutation(
    new_cargo,
    bookings.filter(it => it.from == route[at].mark).map(it => it.on_quay()),
  )
  claim every box in new_cargo {
    any it in bookings { it.from == route[at].mark and it.on_quay() == box }
  }

  claim every box: Container {
    times_booked(bookings, route[..at + 1], box)
      == times_booked(bookings, route[..at], box) + times_in(new_cargo, box)
  }
}

proof fn unplaced_ones_form_a_queue(
  bays: [Bay],
  aboard: [Container],
  unplaced: [Container],
  queue: [Container],
) {
  require can_try_again(bays, aboard, unplaced) and is_permutation(queue, unplaced)
  require every later in 0..queue.size {
    every earlier in 0..later { queue[earlier].slot.tier <= queue[later].slot.tier }
  }

  claim is_queue_for(bays, aboard, queue)
}

proof fn shifted_ones_form_a_queue(
  bays: [Bay],
  aboard: [Container],
  port: Mark,
  new_cargo: [Container],
  lifted: [Removal],
  left: [Container],
  waiting: [Container],
) {
  require is_sound(bays, aboard)
  require are_just_those_needed(bays, aboard, port, new_cargo, lifted) and is_top_down(bays, lifted)
  require left == aboard.filter(box => not must_lift(bays, aboard, port, new_cargo, box))
  require waiting == lifted.filter(it => it.reason != :due).map(it => it.box).reversed()
  claim is_queue_for(bays, left, waiting)

  spec boxes = lifted.map(it => it.box)
  prove every box in boxes {
    aboard.has(box) and must_lift(bays, aboard, port, new_cargo, box)
  }

  prove every box in boxes { boxes.count(it => it.number == box.number) <= 1 }
  prove every later in 0..boxes.size {
    every earlier in 0..later { boxes[later].number != boxes[earlier].number }
  }

  prove every later in 0..lifted.size {
    every earlier in 0..later { goes_before(lifted[later].box, lifted[earlier].box) }
  }

  spec shifts = lifted.filter(it => it.reason != :due)
  prove every later in 0..shifts.size {
    every earlier in 0..later { goes_before(shifts[later].box, shifts[earlier].box) }
  }

  prove every box in waiting { boxes.has(box) }
  prove every box in boxes {
    every other in left { goes_before(other, box) }
  }
}

spec fn are_lids_for(
  bays: [Bay],
  aboard: [Container],
  port: Mark,
  new_cargo: [Container],
  opened: [Hold],
) -> Bool {
  opaque

  every box in aboard {
    if must_lift(bays, aboard, port, new_cargo, box) {
      is_reachable(opened, box.slot)
    } else {
      box.slot.level == :hold or every hold in opened { not hold.serves(box.slot) }
    }
  }
}

proof fn lids_match_removals(
  bays: [Bay],
  aboard: [Container],
  port: Mark,
  new_cargo: [Container],
  lifted: [Removal],
  opened: [Hold],
) {
  require are_just_those_needed(bays, aboard, port, new_cargo, lifted)
    and are_lids_for(bays, aboard, port, new_cargo, opened)
  claim clears_lids(aboard, lifted, opened)
  claim every it in lifted { is_reachable(opened, it.box.slot) }
}
