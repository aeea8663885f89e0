// How a port's new cargo goes aboard, once the shifted containers have their places.
import ./reloading { is_bottom_up, load, lowest_place }
import ./ship { Bay, Slot, Span }
import ./stacking { Container, is_open, is_same, is_sound, times_in }

// A new container is loaded, or else it's shut out for one of the other three reasons.
pub type Fate = loaded | full | uneven | on_long

// What became of one new container. If it's loaded, it has its new slot.
pub data Outcome { box: Container, fate: Fate }

pub fn loaded(tried: [Outcome]) -> List<Container> {
  tried.filter(it => it.fate == :loaded).map(it => it.box)
}

pub spec fn those_loaded(tried: [Outcome]) -> [Container] {
  tried.filter(it => it.fate == :loaded).map(it => it.box)
}

// Each is for a stack that the ship has, and has a number that none of the others has.
pub spec fn is_new_cargo(bays: [Bay], others: [Container], new_cargo: [Container]) -> Bool {
  every later in 0..new_cargo.size {
    new_cargo[later].slot.is_within(bays)
      and (every box in others { box.number != new_cargo[later].number })
      and every earlier in 0..later { new_cargo[earlier].number != new_cargo[later].number }
  }
}

spec fn is_filled(aboard: [Container], stack: Slot, tier: Int, end: Span) -> Bool {
  any box in aboard {
    box.slot.shares_stack(stack)
      and box.slot.tier == tier
      and (box.slot.span == :whole or box.slot.span == end)
  }
}

spec fn is_true_fate(bays: [Bay], aboard: [Container], slot: Slot, fate: Fate) -> Bool {
  bay = bays.get(slot.bay) else return false
  tiers = bay.tiers(slot.level)
  match fate {
    :loaded => is_open(slot, bays, aboard)
    :full => (slot.span == :aft or is_filled(aboard, slot, tiers - 1, :fore))
      and (slot.span == :fore or is_filled(aboard, slot, tiers - 1, :aft))
    :uneven => slot.span == :whole and any tier in 0..ship.max_tiers {
      is_filled(aboard, slot, tier, :fore) != is_filled(aboard, slot, tier, :aft)
    }
    :on_long => slot.span != :whole
      and any box in aboard { box.slot.shares_stack(slot) and box.slot.span == :whole }
  }
}

spec fn has_no_place_in_stack(bays: [Bay], aboard: [Container], wanted: Slot) -> Bool {
  every slot: Slot {
    if slot.shares_stack(wanted) and slot.span == wanted.span { not is_open(slot, bays, aboard) }
  }
}

// It goes in its own stack, at its own end. It's shut out only if it has no proper place there, and
// then for a true reason.
spec fn is_treated_rightly(
  bays: [Bay],
  aboard: [Container],
  box: Container,
  done: Outcome,
) -> Bool {
  opaque

  is_true_fate(bays, aboard, done.box.slot, done.fate)
    and (done.fate == :loaded or has_no_place_in_stack(bays, aboard, box.slot))
}

// Each is judged in its turn, with those before it aboard.
pub spec fn is_loaded_in_turn(
  bays: [Bay],
  before: [Container],
  new_cargo: [Container],
  tried: [Outcome],
) -> Bool {
  tried.size == new_cargo.size and every i in 0..tried.size {
    is_same(tried[i].box, new_cargo[i])
      and tried[i].box.slot.shares_stack(new_cargo[i].slot)
      and is_treated_rightly(bays, before + those_loaded(tried[..i]), new_cargo[i], tried[i])
  }
}

pub fn lade(bays: [Bay], edit aboard: List<Container>, new_cargo: [Container]) -> List<Outcome> {
  proved require is_sound(bays, aboard) and is_new_cargo(bays, aboard, new_cargo)
  claim is_sound(bays, aboard) and aboard == old aboard + those_loaded(result)
  claim is_bottom_up(aboard, old aboard.size)
  claim is_loaded_in_turn(bays, old aboard, new_cargo, result)
  claim every box: Container {
    times_in(result.map(it => it.box), box) == times_in(new_cargo, box)
  }

  slots = ship.slots(bays)
  var tried = List<Outcome>()
  for box in new_cargo { tried.push(lade_one(bays, slots, edit aboard, box)) }

  tried
}

fn lade_one(bays: [Bay], slots: [Slot], edit aboard: List<Container>, box: Container) -> Outcome {
  proved require every slot: Slot {
    if slot.is_within(bays) { slots.has(slot) }
  }

  proved require is_sound(bays, aboard) and box.slot.is_within(bays)
  proved require every other in aboard { other.number != box.number }
  claim is_sound(bays, aboard)
  claim if result.fate == :loaded {
    aboard == old aboard + [result.box]
  } else {
    aboard == old aboard
  }

  claim is_bottom_up(aboard, old aboard.size)
  claim is_same(result.box, box) and result.box.slot.shares_stack(box.slot)
  claim is_treated_rightly(bays, old aboard, box, result)

  match lowest_place(bays, slots, aboard, box) {
    some(slot) => Outcome { box: load(bays, edit aboard, box, slot), fate: :loaded }
    none => Outcome { box, fate: why_shut_out(bays, aboard, box.slot) }
  }
}

fn why_shut_out(bays: [Bay], aboard: [Container], wanted: Slot) -> Fate {
  proved require is_sound(bays, aboard)
    and wanted.is_within(bays)
    and has_no_place_in_stack(bays, aboard, wanted)
  claim result != :loaded and is_true_fate(bays, aboard, wanted, result)

  prove not is_open(Slot { ..wanted, tier: 0 }, bays, aboard)
  prove not is_open(Slot { ..wanted, tier: 1 }, bays, aboard)
  prove not is_open(Slot { ..wanted, tier: 2 }, bays, aboard)
  top = bays[wanted.bay].tiers(wanted.level) - 1
  on_top = aboard.filter(box => box.slot.shares_stack(wanted) and box.slot.tier == top)
  has_room_fore = wanted.span != :aft and on_top.all(box => box.slot.span == :aft)
  has_room_aft = wanted.span != :fore and on_top.all(box => box.slot.span == :fore)
  if not has_room_fore and not has_room_aft { return :full }
  if wanted.span == :whole { :uneven } else { :on_long }
}
