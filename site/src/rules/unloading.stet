// Which containers have to come off the ship at a port, why, and in what order. Throughout,
// `new_cargo` is the cargo that the port has to load.
import ./ports { Mark }
import ./ship { Bay, Slot }
import ./stacking { Container, is_over, is_sound, times_in }

// A container is due at this port, or it's over one that is, or it's only on a lid that must come
// off, for one that's due or one that's to be loaded.
pub type Reason = due | overstow(blocked: Int) | hatch(blocked: Int)

pub data Removal { box: Container, reason: Reason }

// These restate the rules for the claims, and share nothing with the code that they check.
pub spec fn stands_over(a: Slot, b: Slot) -> Bool {
  are_apart = (a.span == :fore and b.span == :aft) or (a.span == :aft and b.span == :fore)
  a.bay == b.bay and a.row == b.row and a.level == b.level and a.tier > b.tier and not are_apart
}

pub spec fn shuts_in(bays: [Bay], a: Slot, b: Slot) -> Bool {
  if a.bay != b.bay or a.bay >= bays.size { return false }
  split = bays[a.bay].split
  a.level == :deck and b.level == :hold and (a.row < split) == (b.row < split)
}

pub spec fn is_in_way(bays: [Bay], a: Slot, b: Slot) -> Bool {
  stands_over(a, b) or shuts_in(bays, a, b)
}

pub spec fn must_lift(
  bays: [Bay],
  aboard: [Container],
  port: Mark,
  new_cargo: [Container],
  box: Container,
) -> Bool {
  box.port == port
    or (any due in aboard { due.port == port and is_in_way(bays, box.slot, due.slot) })
    or any new in new_cargo { shuts_in(bays, box.slot, new.slot) }
}

// Each container that's due or in the way is lifted once, and no other is.
pub spec fn are_just_those_needed(
  bays: [Bay],
  aboard: [Container],
  port: Mark,
  new_cargo: [Container],
  lifted: [Removal],
) -> Bool {
  is_permutation(
    lifted.map(it => it.box),
    aboard.filter(box => must_lift(bays, aboard, port, new_cargo, box)),
  )
}

// A container is said to be lifted just for a lid only if it stands over nothing that's due. New
// cargo is named only if nothing under that lid is due.
pub spec fn is_true_reason(
  bays: [Bay],
  aboard: [Container],
  port: Mark,
  new_cargo: [Container],
  box: Container,
  reason: Reason,
) -> Bool {
  match reason {
    :due => box.port == port
    :overstow(number) => box.port != port and any due in aboard {
      due.number == number and due.port == port and stands_over(box.slot, due.slot)
    }
    :hatch(number) => box.port != port
      and (every due in aboard { not (due.port == port and stands_over(box.slot, due.slot)) })
      and if any due in aboard { due.port == port and shuts_in(bays, box.slot, due.slot) } {
        any due in aboard {
          due.number == number and due.port == port and shuts_in(bays, box.slot, due.slot)
        }
      } else {
        any new in new_cargo { new.number == number and shuts_in(bays, box.slot, new.slot) }
      }
  }
}

// Nobody is told to lift a container before one that's on top of it, or on its lid.
pub spec fn is_top_down(bays: [Bay], lifted: [Removal]) -> Bool {
  every later in 0..lifted.size {
    every earlier in 0..later {
      not is_in_way(bays, lifted[later].box.slot, lifted[earlier].box.slot)
    }
  }
}

pub spec fn is_deck_first(lifted: [Removal]) -> Bool {
  every later in 0..lifted.size {
    every earlier in 0..later {
      lifted[earlier].box.slot.level == :deck or lifted[later].box.slot.level == :hold
    }
  }
}

fn is_on_lid_over(bays: [Bay], upper: Slot, lower: Slot) -> Bool {
  if upper.level != :deck or lower.level != :hold or upper.bay != lower.bay { return false }
  bay = bays[upper.bay]
  bay.side_of(upper.row) == bay.side_of(lower.row)
}

// Returns none if the container can stay where it is.
pub fn reason_to_lift(
  bays: [Bay],
  aboard: [Container],
  port: Mark,
  new_cargo: [Container],
  box: Container,
) -> Reason? {
  require box.slot.bay < bays.size
  claim (result is not none) == must_lift(bays, aboard, port, new_cargo, box)
  claim if result is some(reason) { is_true_reason(bays, aboard, port, new_cargo, box, reason) }

  if box.port == port { return :due }
  if aboard.first_where(due => due.port == port and is_over(box.slot, due.slot)) is some(buried) {
    return :overstow(buried.number)
  }

  below = aboard.first_where(due => due.port == port and is_on_lid_over(bays, box.slot, due.slot))
    else try new_cargo.first_where(new => is_on_lid_over(bays, box.slot, new.slot))
  :hatch(below.number)
}

// The crane clears the deck and then the holds, each from the bow and from the top down.
fn turn_to_lift(slot: Slot) -> Int {
  stage = if slot.level == :deck { 0 } else { 1 }
  (stage * ship.max_bays + slot.bay) * ship.max_tiers - slot.tier
}

pub fn removals(
  bays: [Bay],
  aboard: [Container],
  port: Mark,
  new_cargo: [Container],
) -> List<Removal> {
  proved require is_sound(bays, aboard)
  claim are_just_those_needed(bays, aboard, port, new_cargo, result)
  claim every it in result {
    is_true_reason(bays, aboard, port, new_cargo, it.box, it.reason)
  }

  claim is_top_down(bays, result) and is_deck_first(result)

  var found = List<Removal>()
  for done, box in aboard {
    invariant found.map(it => it.box)
      == aboard[..done].filter(it => must_lift(bays, aboard, port, new_cargo, it))

    if reason_to_lift(bays, aboard, port, new_cargo, box) is some(reason) {
      found.push(Removal { box, reason })
    }
  }

  found.sort_by(removal => turn_to_lift(removal.box.slot))
  found
}

// What's left is still a cargo that could be built.
pub fn left_aboard(
  bays: [Bay],
  aboard: [Container],
  port: Mark,
  new_cargo: [Container],
) -> List<Container> {
  proved require is_sound(bays, aboard)
  claim result == aboard.filter(box => not must_lift(bays, aboard, port, new_cargo, box))
  claim is_sound(bays, result)

  left = aboard.filter(box => reason_to_lift(bays, aboard, port, new_cargo, box) is none)
  prove every upper in left {
    every lower in aboard {
      if stands_over(upper.slot, lower.slot) { left.has(lower) }
    }
  }

  prove every box in left { stacking.is_supported(box.slot, left) }
  prove every a in left { left.count(b => b.number == a.number) == 1 }
  left
}

// Nobody is told to lift a container from under one that stays aboard.
pub proof fn nothing_is_left_in_the_way(
  bays: [Bay],
  aboard: [Container],
  port: Mark,
  new_cargo: [Container],
  lifted: Container,
  other: Container,
) {
  require is_sound(bays, aboard) and aboard.has(lifted) and aboard.has(other)
  require must_lift(bays, aboard, port, new_cargo, lifted)
    and is_in_way(bays, other.slot, lifted.slot)
  claim must_lift(bays, aboard, port, new_cargo, other)
}

pub proof fn each_is_landed_shifted_or_left(
  bays: [Bay],
  aboard: [Container],
  port: Mark,
  new_cargo: [Container],
  lifted: [Removal],
) {
  require are_just_those_needed(bays, aboard, port, new_cargo, lifted)

  spec landed = lifted.filter(it => it.reason == :due).map(it => it.box)
  spec shifted = lifted.filter(it => it.reason != :due).map(it => it.box)
  spec left = aboard.filter(box => not must_lift(bays, aboard, port, new_cargo, box))
  spec needed = aboard.filter(box => must_lift(bays, aboard, port, new_cargo, box))
  claim every box: Container {
    times_in(landed, box) + times_in(shifted, box) + times_in(left, box) == times_in(aboard, box)
  } by {
    prove times_in(landed, box) + times_in(shifted, box) == times_in(lifted.map(it => it.box), box)
    prove times_in(needed, box) + times_in(left, box) == times_in(aboard, box)
  }
}
