// How a port's new cargo goes aboard, once the shifted containers have their places.
import ./reloading { load, lowest_place }
import ./ship { Bay, Slot, Span }
import ./stacking { Container, is_open, is_same, is_sound, times_in }

// A new container is loaded, or else it's shut out for one of the other three reasons.
pub type Fate = loaded | full | uneven | on_long

// One that's loaded has its new slot.
pub data Lading { box: Container, fate: Fate }

pub fn loaded(tried: [Lading]) -> List<Container> {
  tried.filter(it => it.fate == :loaded).map(it => it.box)
}

pub fn lade(bays: [Bay], edit aboard: List<Container>, planned: [Container]) -> List<Lading> {
  slots = ship.slots(bays)
  var tried = List<Lading>()
  for box in planned {
    tried.push(match lowest_place(bays, slots, aboard, box) {
      some(slot) => Lading { box: load(bays, edit aboard, box, slot), fate: :loaded }
      none => Lading { box, fate: why_shut_out(bays, aboard, box.slot) }
    })
  }

  tried
}

fn why_shut_out(bays: [Bay], aboard: [Container], wanted: Slot) -> Fate {
  top = bays[wanted.bay].tiers(wanted.level) - 1
  on_top = aboard.filter(box => box.slot.shares_stack(wanted) and box.slot.tier == top)
  has_room_fore = wanted.span != :aft and on_top.all(box => box.slot.span == :aft)
  has_room_aft = wanted.span != :fore and on_top.all(box => box.slot.span == :fore)
  if not has_room_fore and not has_room_aft { return :full }
  if wanted.span == :whole { :uneven } else { :on_long }
}
