// Rules 3 and 4 of the loading plan, as `reload` claims them. Each is judged on what's `aboard`
// once that try is over. After the first try, the port's new cargo has still to go in.
part of reloading

// The stack that this slot is in is full, or isn't level.
spec fn takes_no_long(bays: [Bay], aboard: [Container], stack: Slot) -> Bool {
  opaque

  every slot: Slot {
    if slot.shares_stack(stack) and slot.span == :whole { not is_open(slot, bays, aboard) }
  }
}

pub spec fn is_in_own_stack(waiting: [Container], loaded: Container) -> Bool {
  any box in waiting { is_same(box, loaded) and box.slot.shares_stack(loaded.slot) }
}

spec fn cannot_go_back(
  bays: [Bay],
  aboard: [Container],
  waiting: [Container],
  displaced: Container,
) -> Bool {
  any box in waiting {
    is_same(box, displaced) and box.slot.span == :whole and takes_no_long(bays, aboard, box.slot)
  }
}

// Rule 3 of the loading plan. Each goes back in its own stack, unless it's long and has no level
// place there.
pub spec fn keeps_to_own_stacks(
  bays: [Bay],
  aboard: [Container],
  waiting: [Container],
  done: Reloading,
) -> Bool {
  (every box in done.restowed { is_in_own_stack(waiting, box) })
    and (every box in done.moved { cannot_go_back(bays, aboard, waiting, box) })
    and every box in done.unplaced { cannot_go_back(bays, aboard, waiting, box) }
}

// Of two that go back, the one that's on top was on top before.
pub spec fn keeps_order(waiting: [Container], restowed: [Container]) -> Bool {
  every upper in restowed {
    every lower in restowed {
      if stands_over(upper.slot, lower.slot) { stood_over(waiting, upper.number, lower.number) }
    }
  }
}

spec fn stood_over(waiting: [Container], upper: Int, lower: Int) -> Bool {
  any a in waiting {
    a.number == upper and any b in waiting { b.number == lower and stands_over(a.slot, b.slot) }
  }
}

pub spec fn is_reachable(opened: [Hold], slot: Slot) -> Bool {
  slot.level == :deck or any hold in opened { hold.serves(slot) }
}

// All of the deck is tried before any hold, and each by bay and then by row.
spec fn is_tried_before(a: Slot, b: Slot) -> Bool {
  if a.level == b.level { is_ahead(a, b.bay, b.row) } else { a.level == :deck }
}

spec fn is_first_place(bays: [Bay], opened: [Hold], aboard: [Container], slot: Slot) -> Bool {
  is_reachable(opened, slot) and every other: Slot {
    if is_reachable(opened, other) and is_tried_before(other, slot) {
      takes_no_long(bays, aboard, other)
    }
  }
}

spec fn has_no_room_for_a_long(bays: [Bay], opened: [Hold], aboard: [Container]) -> Bool {
  every slot: Slot {
    if is_reachable(opened, slot) { takes_no_long(bays, aboard, slot) }
  }
}

// Rule 4. Lowest number first, the rest take the first stack that's level and has room, on deck or
// else in a hold that was opened. They're unplaced only if there's none.
pub spec fn fills_places_in_turn(
  bays: [Bay],
  opened: [Hold],
  aboard: [Container],
  moved: [Container],
  unplaced: [Container],
) -> Bool {
  (unplaced.is_empty() or has_no_room_for_a_long(bays, opened, aboard)) and every box in moved {
    is_first_place(bays, opened, aboard, box.slot)
      and (every other in unplaced { box.number < other.number })
      and every other in moved {
        if is_tried_before(box.slot, other.slot) or stands_over(other.slot, box.slot) {
          box.number < other.number
        }
      }
  }
}
