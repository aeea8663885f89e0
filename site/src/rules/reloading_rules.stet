// Rules 3 and 4 of the loading plan, as `reload` claims them. Each is judged on the ship as she
// sails.
part of reloading

// The stack that this slot is in is full, or isn't level.
spec fn takes_no_long(bays: [Bay], aboard: [Container], stack: Slot) -> Bool {
  opaque

  every slot: Slot {
    if slot.shares_stack(stack) and slot.span == :whole { not is_open(slot, bays, aboard) }
  }
}

pub spec fn is_in_own_stack(waiting: [Container], loaded: Container) -> Bool {
  any box in waiting { is_same(box, loaded) and box.slot.shares_stack(loaded.slot) }
}

spec fn cannot_go_back(
  bays: [Bay],
  aboard: [Container],
  waiting: [Container],
  displaced: Container,
) -> Bool {
  any box in waiting {
    is_same(box, displaced) and box.slot.span == :whole and takes_no_long(bays, aboard, box.slot)
  }
}

// Rule 3 of the loading plan. Each goes back in its own stack, unless it's long and has no level
// place there.
pub spec fn keeps_to_own_stacks(
  bays: [Bay],
  departing: [Container],
  waiting: [Container],
  done: Reloading,
) -> Bool {
  (every box in done.restowed { is_in_own_stack(waiting, box) })
    and (every box in done.moved { cannot_go_back(bays, departing, waiting, box) })
    and every box in done.stranded { cannot_go_back(bays, departing, waiting, box) }
}

// Of two that go back, the one that's on top was on top before.
pub spec fn keeps_order(waiting: [Container], restowed: [Container]) -> Bool {
  every upper in restowed {
    every lower in restowed {
      if stands_over(upper.slot, lower.slot) { stood_over(waiting, upper.number, lower.number) }
    }
  }
}

spec fn stood_over(waiting: [Container], upper: Int, lower: Int) -> Bool {
  any a in waiting {
    a.number == upper and any b in waiting { b.number == lower and stands_over(a.slot, b.slot) }
  }
}

spec fn is_first_on_deck(bays: [Bay], aboard: [Container], slot: Slot) -> Bool {
  slot.level == :deck and every other: Slot {
    if other.level == :deck and is_ahead(other, slot.bay, slot.row) {
      takes_no_long(bays, aboard, other)
    }
  }
}

spec fn is_deck_full(bays: [Bay], aboard: [Container]) -> Bool {
  every slot: Slot {
    if slot.level == :deck { takes_no_long(bays, aboard, slot) }
  }
}

// Rule 4. Lowest number first, the rest take the first deck stack that's level and has room, and
// stay ashore only if there's none.
pub spec fn fills_deck_in_turn(
  bays: [Bay],
  departing: [Container],
  moved: [Container],
  stranded: [Container],
) -> Bool {
  (stranded.is_empty() or is_deck_full(bays, departing)) and every box in moved {
    is_first_on_deck(bays, departing, box.slot)
      and (every other in stranded { box.number < other.number })
      and every other in moved {
        if is_ahead(box.slot, other.slot.bay, other.slot.row) or stands_over(other.slot, box.slot) {
          box.number < other.number
        }
      }
  }
}
