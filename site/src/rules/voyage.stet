// Works the ship's cargo at each port in turn.
import ./ports { Mark, Port }
import ./reloading { Reloading }
import ./ship { Bay, Hold }
import ./stacking { Container, is_sound }
import ./stow { Stow }
import ./unloading { Removal, must_lift }

// All that happens at one port.
pub data Call {
  port: Port,
  arriving: List<Container>,
  removals: List<Removal>,
  opened: List<Hold>,
  reloading: Reloading,
  departing: List<Container>,
}

pub fn sail(stow: Stow, route: [Port]) -> List<Call> {
  claim result.map(call => call.port) == route

  // The voyage starts with the instructor's cargo, and each port gets what the last one left.
  claim if not result.is_empty() { result[0].arriving == stow.boxes }
  claim every i in 1..result.size { result[i].arriving == result[i - 1].departing }

  var calls = List<Call>(), aboard = copy stow.boxes
  for port in route {
    invariant aboard == if calls.is_empty() { stow.boxes } else { calls[calls.size - 1].departing }

    call = work(stow.bays, aboard, port)
    aboard = call.departing
    calls.push(call)
  }

  calls
}

fn work(bays: [Bay], arriving: [Container], port: Port) -> Call {
  proved require is_sound(bays, arriving)
  claim result.port == port and result.arriving == arriving
  claim is_sound(bays, result.departing)

  // No container is carried past its port.
  claim every box in result.departing { box.port != port.mark }

  // Each container that's in the way costs two extra lifts, or one if it can't be put back.
  spec in_the_way =
    arriving.count(box => box.port != port.mark and must_lift(bays, arriving, port.mark, box))
  claim result.extra_lifts() == 2 * in_the_way - result.reloading.stranded.size

  removals = unloading.removals(bays, arriving, port.mark)
  waiting = removals.filter(it => it.reason != :due).map(it => it.box).reversed()
  prove every removal in removals { (removal.reason == :due) == (removal.box.port == port.mark) }
  prove waiting.size == removals.map(it => it.box).count(box => box.port != port.mark)

  opened = ship.holds(bays).filter(hold => has_cargo_for(port.mark, hold, arriving))
  var departing = unloading.left_aboard(bays, arriving, port.mark)
  done = reloading.reload(bays, edit departing, waiting)
  Call { port, arriving, removals, opened, reloading: done, departing }
}

fn has_cargo_for(port: Mark, hold: Hold, aboard: [Container]) -> Bool {
  aboard.any(box => box.port == port and box.slot.level == :hold and hold.serves(box.slot))
}

pub fn Call.discharged(self) -> List<Container> {
  @removals.filter(it => it.reason == :due).map(it => it.box)
}

pub fn Call.shifts(self) -> List<Removal> { @removals.filter(it => it.reason != :due) }

// Every lift of a container that isn't for this port, whether off the ship or back on.
pub fn Call.extra_lifts(self) -> Int {
  @shifts().size + @reloading.restowed.size + @reloading.moved.size
}
