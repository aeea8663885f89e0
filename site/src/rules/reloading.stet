// Where shifted containers go once a port's cargo is out. Students are given this same rule, which
// leaves them no choice, so that their model agrees with the answer sheet at the next port.
import ./ship { Bay, Slot }
import ./stacking { Container, is_open, is_sound, times_in }

// A long container can't go back if only one of the two short ones under it has left. It's moved
// to the deck, or stranded ashore if there's no room. Those that are loaded have their new slots.
pub data Reloading {
  restowed: List<Container> = [],
  moved: List<Container> = [],
  stranded: List<Container> = [],
}

pub spec fn is_one_of(boxes: [Container], loaded: Container) -> Bool {
  any box in boxes { stacking.is_same(box, loaded) }
}

// `waiting` is in the order that the containers are to be tried, which is from the bottom up.
pub fn reload(bays: [Bay], edit aboard: List<Container>, waiting: [Container]) -> Reloading {
  proved require is_sound(bays, aboard)
  claim is_sound(bays, aboard)
  claim aboard == old aboard + result.restowed + result.moved
  claim result.restowed.size + result.moved.size + result.stranded.size == waiting.size
  claim every loaded in result.restowed + result.moved { is_one_of(waiting, loaded) }
  claim every box in result.stranded { waiting.has(box) }

  // No container is lost, doubled or changed, and none comes from nowhere.
  claim every box: Container {
    times_in(result.restowed, box) + times_in(result.moved, box) + times_in(result.stranded, box)
      == times_in(waiting, box)
  }

  slots = ship.slots(bays)
  var done = Reloading {}, displaced = List<Container>()
  for tried, box in waiting {
    invariant done.restowed.size + displaced.size == tried
    invariant every other in displaced { waiting.has(other) }
    invariant every other: Container {
      times_in(done.restowed, other) + times_in(displaced, other)
        == times_in(waiting[..tried], other)
    }

    match load(bays, edit aboard, box, slots.filter(slot => slot.shares_stack(box.slot))) {
      some(loaded) => done.restowed.push(loaded)
      none => displaced.push(box)
    }
  }

  displaced.sort_by(box => box.number)
  for tried, box in displaced {
    invariant done.moved.size + done.stranded.size == tried
    invariant every other: Container {
      times_in(done.moved, other) + times_in(done.stranded, other)
        == times_in(displaced[..tried], other)
    }

    match load(bays, edit aboard, box, slots.filter(slot => slot.level == :deck)) {
      some(loaded) => done.moved.push(loaded)
      none => done.stranded.push(box)
    }
  }

  done
}

// Puts the container in the first of these slots that will take it.
fn load(bays: [Bay], edit aboard: List<Container>, box: Container, choices: [Slot]) -> Container? {
  proved require is_sound(bays, aboard)
  claim is_sound(bays, aboard)
  claim if result is some(loaded) { aboard == old aboard + [loaded] } else { aboard == old aboard }
  claim if result is some(loaded) { loaded == Container { ..box, slot: loaded.slot } }

  if aboard.any(other => other.number == box.number) { panic("the container is already aboard") }
  slot = try choices.first_where(it => it.span == box.slot.span and is_open(it, bays, aboard))
  loaded = Container { ..box, slot }
  aboard.push(loaded)
  loaded
}
