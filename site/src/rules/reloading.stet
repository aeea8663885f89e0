// Where shifted containers go once a port's cargo is out. Students are given this same rule, which
// leaves them no choice, so that their model agrees with the answer sheet at the next port.
import ./ship { Bay, Hold, Slot, is_ahead, is_from_the_bow }
import ./stacking { Container, is_open, is_same, is_sound, times_in }
import ./unloading { stands_over }

part reloading_rules

// A long container can't go back if only one of the two short ones under it has left. It's moved
// to the deck or else to an open hold. If neither has room it's `unplaced`, though it may yet sail
// after a second try. Those that are loaded have their new slots.
pub data Reloading {
  restowed: List<Container> = [],
  moved: List<Container> = [],
  unplaced: List<Container> = [],
}

pub fn Reloading.put_back(self) -> List<Container> { @restowed + @moved }

// They're two containers, and `second` didn't stand under `first`.
pub spec fn goes_before(first: Container, second: Container) -> Bool {
  (a, b) = (first.slot, second.slot)
  first.number != second.number
    and (not a.is_in_line(b) or (a.tier < b.tier and (b.span == :whole or a.span != :whole)))
}

// Nothing has taken a short container's place. New cargo may have taken a long one's.
pub spec fn leaves_room_for(aboard: Container, waiting: Container) -> Bool {
  aboard.number != waiting.number and (waiting.slot.span == :whole or goes_before(aboard, waiting))
}

// From this position on, none is listed after one that stands over it.
pub spec fn is_bottom_up(boxes: [Container], from: Size) -> Bool {
  every later in from..boxes.size {
    every earlier in 0..later { not stands_over(boxes[earlier].slot, boxes[later].slot) }
  }
}

// The waiting containers came off the top of their stacks, and are listed from the bottom up.
pub spec fn is_queue_for(bays: [Bay], aboard: [Container], waiting: [Container]) -> Bool {
  every later in 0..waiting.size {
    waiting[later].slot.is_within(bays)
      and (every box in aboard { leaves_room_for(box, waiting[later]) })
      and every earlier in 0..later { goes_before(waiting[earlier], waiting[later]) }
  }
}

// They're long ones that are ashore, and each remembers a slot of its own.
pub spec fn can_try_again(bays: [Bay], aboard: [Container], unplaced: [Container]) -> Bool {
  are_long_and_ashore(aboard, unplaced) and every a in unplaced {
    a.slot.is_within(bays) and every b in unplaced { a.number == b.number or a.slot != b.slot }
  }
}

pub fn reload(
  bays: [Bay],
  opened: [Hold],
  edit aboard: List<Container>,
  waiting: [Container],
) -> Reloading {
  proved require is_sound(bays, aboard) and is_queue_for(bays, aboard, waiting)
  claim is_sound(bays, aboard)
  claim aboard == old aboard + result.restowed + result.moved
  claim is_bottom_up(aboard, old aboard.size)
  claim keeps_to_own_stacks(bays, aboard, waiting, result)
  claim keeps_order(waiting, result.restowed)
  claim fills_places_in_turn(bays, opened, aboard, result.moved, result.unplaced)
  claim can_try_again(bays, aboard, result.unplaced)
  claim every box in result.unplaced { waiting.has(box) }

  // No container is lost, doubled or changed, and none comes from nowhere.
  claim result.restowed.size + result.moved.size + result.unplaced.size == waiting.size
  claim every box: Container {
    times_in(result.restowed, box) + times_in(result.moved, box) + times_in(result.unplaced, box)
      == times_in(waiting, box)
  }

  (restowed, displaced) = restow(bays, edit aboard, waiting)
  (moved, unplaced) =
    move_elsewhere(bays, opened, edit aboard, displaced.sorted_by(box => box.number))
  Reloading { restowed, moved, unplaced }
}

// Returns the containers that went back in their own stacks, and then those that couldn't.
fn restow(
  bays: [Bay],
  edit aboard: List<Container>,
  waiting: [Container],
) -> (List<Container>, List<Container>) {
  proved require is_sound(bays, aboard) and is_queue_for(bays, aboard, waiting)
  claim is_sound(bays, aboard) and aboard == old aboard + result.0
  claim is_bottom_up(aboard, old aboard.size)
  claim is_shared_out(waiting, result.0, result.1)
  claim every box in result.0 { is_in_own_stack(waiting, box) }
  claim every box in result.1 { waiting.has(box) and takes_no_long(bays, aboard, box.slot) }
  claim are_long_and_ashore(aboard, result.1)
  claim keeps_order(waiting, result.0)

  slots = ship.slots(bays)
  var restowed = List<Container>(), displaced = List<Container>()
  for tried, box in waiting {
    invariant is_shared_out(waiting[..tried], restowed, displaced)
    invariant every later in tried..waiting.size {
      (every other in aboard { leaves_room_for(other, waiting[later]) })
        and every other in displaced { goes_before(other, waiting[later]) }
    }

    invariant every other in restowed { is_in_own_stack(waiting[..tried], other) }
    invariant keeps_order(waiting, restowed)
    invariant every other in displaced {
      waiting.has(other) and takes_no_long(bays, aboard, other.slot)
    }

    match place_in_own_stack(bays, slots, aboard, box) {
      some(slot) => restowed.push(load(bays, edit aboard, box, slot))
      none => displaced.push(box)
    }
  }

  (restowed, displaced)
}

spec fn is_shared_out(all: [Container], loaded: [Container], ashore: [Container]) -> Bool {
  loaded.size + ashore.size == all.size and every box: Container {
    times_in(loaded, box) + times_in(ashore, box) == times_in(all, box)
  }
}

spec fn are_long_and_ashore(aboard: [Container], boxes: [Container]) -> Bool {
  every later in 0..boxes.size {
    boxes[later].slot.span == :whole
      and (every other in aboard { other.number != boxes[later].number })
      and every earlier in 0..later { boxes[earlier].number != boxes[later].number }
  }
}

spec fn has_rising_numbers(boxes: [Container]) -> Bool {
  every later in 0..boxes.size {
    every earlier in 0..later { boxes[earlier].number < boxes[later].number }
  }
}

// Returns the containers that went in other stacks, and then those that found no place.
fn move_elsewhere(
  bays: [Bay],
  opened: [Hold],
  edit aboard: List<Container>,
  displaced: [Container],
) -> (List<Container>, List<Container>) {
  proved require is_sound(bays, aboard)
  proved require are_long_and_ashore(aboard, displaced) and has_rising_numbers(displaced)
  claim is_sound(bays, aboard) and aboard == old aboard + result.0
  claim is_bottom_up(aboard, old aboard.size)
  claim is_shared_out(displaced, result.0, result.1)
  claim every box in result.0 {
    any it in displaced { is_same(it, box) }
  }

  claim every box in result.1 { displaced.has(box) }
  claim are_long_and_ashore(aboard, result.1)
  claim fills_places_in_turn(bays, opened, aboard, result.0, result.1)
  claim every stack: Slot {
    if takes_no_long(bays, old aboard, stack) { takes_no_long(bays, aboard, stack) }
  }

  slots = ship.slots(bays)
  var moved = List<Container>(), unplaced = List<Container>()
  for tried, box in displaced {
    invariant is_shared_out(displaced[..tried], moved, unplaced)

    // A stack that one long container passed over won't take a later one either.
    invariant fills_places_in_turn(bays, opened, aboard, moved, unplaced)

    match place_elsewhere(bays, opened, slots, aboard) {
      some(slot) => moved.push(load(bays, edit aboard, box, slot))
      none => unplaced.push(box)
    }
  }

  (moved, unplaced)
}

fn place_in_own_stack(bays: [Bay], slots: [Slot], aboard: [Container], box: Container) -> Slot? {
  proved require every slot: Slot {
    if slot.is_within(bays) { slots.has(slot) }
  }

  proved require box.slot.is_within(bays) and every other in aboard { leaves_room_for(other, box) }
  claim if result is some(slot) {
    is_open(slot, bays, aboard)
      and slot.shares_stack(box.slot)
      and slot.span == box.slot.span
      and (slot.span == :whole or slot.tier <= box.slot.tier)
  } else {
    box.slot.span == :whole and takes_no_long(bays, aboard, box.slot)
  }

  proof a_short_one_has_a_place(bays, aboard, box)
  lowest_place(bays, slots, aboard, box)
}

pub fn lowest_place(bays: [Bay], slots: [Slot], aboard: [Container], box: Container) -> Slot? {
  slots.first_where(
    it => it.shares_stack(box.slot) and it.span == box.slot.span and is_open(it, bays, aboard)
  )
}

proof fn a_short_one_has_a_place(bays: [Bay], aboard: [Container], box: Container) {
  require box.slot.is_within(bays) and every other in aboard { leaves_room_for(other, box) }
  claim box.slot.span == :whole
    or is_open(Slot { ..box.slot, tier: 0 }, bays, aboard)
    or is_open(Slot { ..box.slot, tier: 1 }, bays, aboard)
    or is_open(Slot { ..box.slot, tier: 2 }, bays, aboard)
}

fn place_elsewhere(bays: [Bay], opened: [Hold], slots: [Slot], aboard: [Container]) -> Slot? {
  proved require every slot: Slot {
    if slot.is_within(bays) { slots.has(slot) }
  }

  proved require is_from_the_bow(slots)
  claim if result is some(slot) {
    is_open(slot, bays, aboard)
      and slot.span == :whole
      and is_first_place(bays, opened, aboard, slot)
      and not takes_no_long(bays, aboard, slot)
  } else {
    has_no_room_for_a_long(bays, opened, aboard)
  }

  free = slots.filter(it => it.span == :whole and is_open(it, bays, aboard))
  if free.first_where(it => it.level == :deck) is some(on_deck) { return on_deck }
  free.first_where(it => opened.any(hold => hold.serves(it)))
}

pub fn load(bays: [Bay], edit aboard: List<Container>, box: Container, slot: Slot) -> Container {
  proved require is_sound(bays, aboard) and is_open(slot, bays, aboard)
  proved require every other in aboard { other.number != box.number }
  claim result == Container { ..box, slot } and aboard == old aboard + [result]
  claim is_sound(bays, aboard)
  claim every other in aboard { not stands_over(other.slot, slot) }

  // Only a short container can make a stack level.
  claim every stack: Slot {
    if takes_no_long(bays, old aboard, stack)
        and (slot.span == :whole or not slot.shares_stack(stack)) {
      takes_no_long(bays, aboard, stack)
    }
  }

  loaded = Container { ..box, slot }
  aboard.push(loaded)
  loaded
}
