// Works the ship's cargo at each port in turn.
import ./ports { Mark, Port }
import ./reloading { Reloading }
import ./ship { Bay, Hold }
import ./stacking { Container, is_sound, times_in }
import ./stow { Stow }
import ./unloading { Removal, must_lift }

// All that happens at one port.
pub data Call {
  port: Port,
  arriving: List<Container>,
  removals: List<Removal>,
  opened: List<Hold>,
  reloading: Reloading,
  departing: List<Container>,
}

spec fn times_ashore(call: Call, box: Container) -> Int {
  times_in(call.discharged(), box) + times_in(call.reloading.stranded, box)
}

pub fn sail(stow: Stow, route: [Port]) -> List<Call> {
  claim result.map(call => call.port) == route

  // The voyage starts with the instructor's cargo, and each port gets what the last one left.
  claim if not result.is_empty() { result[0].arriving == stow.boxes }
  claim every i in 1..result.size { result[i].arriving == result[i - 1].departing }

  // Over the voyage, each container is landed or reported ashore exactly once, just as it was
  // loaded.
  claim every box in stow.boxes {
    if any port in route { port.mark == box.port } {
      result.sum(call => times_ashore(call, box)) == 1
    }
  }

  // No other container ever is.
  claim every box: Container {
    result.sum(call => times_ashore(call, box)) <= times_in(stow.boxes, box)
  }

  var calls = List<Call>(), aboard = copy stow.boxes
  for index, port in route {
    invariant aboard == if calls.is_empty() { stow.boxes } else { calls[calls.size - 1].departing }
    invariant every box: Container {
      calls.sum(call => times_ashore(call, box)) + times_in(aboard, box)
        == times_in(stow.boxes, box)
    }

    invariant every box in aboard {
      every passed in route[..index] { box.port != passed.mark }
    }

    call = work(stow.bays, aboard, port)
    aboard = call.departing
    calls.push(call)
  }

  calls
}

fn work(bays: [Bay], arriving: [Container], port: Port) -> Call {
  proved require is_sound(bays, arriving)
  claim result.port == port and result.arriving == arriving
  claim is_sound(bays, result.departing)

  // No container is carried past its port.
  claim every box in result.departing { box.port != port.mark }

  claim every box: Container {
    times_ashore(result, box) + times_in(result.departing, box) == times_in(arriving, box)
  }

  // Each container that's in the way costs two extra lifts, or one if it can't be put back.
  spec in_the_way =
    arriving.count(box => box.port != port.mark and must_lift(bays, arriving, port.mark, box))
  claim result.extra_lifts() == 2 * in_the_way - result.reloading.stranded.size

  removals = unloading.removals(bays, arriving, port.mark)
  waiting = removals.filter(it => it.reason != :due).map(it => it.box).reversed()
  prove every removal in removals { (removal.reason == :due) == (removal.box.port == port.mark) }
  prove waiting.size == removals.map(it => it.box).count(box => box.port != port.mark)

  opened = ship.holds(bays).filter(hold => has_cargo_for(port.mark, hold, arriving))
  var departing = unloading.left_aboard(bays, arriving, port.mark)
  prove every box: Container {
    times_in(removals.filter(it => it.reason == :due).map(it => it.box), box)
        + times_in(waiting, box)
        + times_in(departing, box)
      == times_in(arriving, box)
  } by {
    prove times_in(removals.filter(it => it.reason == :due).map(it => it.box), box)
        + times_in(waiting, box)
      == times_in(removals.map(it => it.box), box)
    prove times_in(removals.map(it => it.box), box)
      == times_in(arriving.filter(it => must_lift(bays, arriving, port.mark, it)), box)
    prove times_in(arriving.filter(it => must_lift(bays, arriving, port.mark, it)), box)
        + times_in(departing, box)
      == times_in(arriving, box)
  }

  done = reloading.reload(bays, edit departing, waiting)
  Call { port, arriving, removals, opened, reloading: done, departing }
}

fn has_cargo_for(port: Mark, hold: Hold, aboard: [Container]) -> Bool {
  aboard.any(box => box.port == port and box.slot.level == :hold and hold.serves(box.slot))
}

pub fn Call.discharged(self) -> List<Container> {
  @removals.filter(it => it.reason == :due).map(it => it.box)
}

pub fn Call.shifts(self) -> List<Removal> { @removals.filter(it => it.reason != :due) }

// Every lift of a container that isn't for this port, whether off the ship or back on.
pub fn Call.extra_lifts(self) -> Int {
  @shifts().size + @reloading.restowed.size + @reloading.moved.size
}
