// The ship as she sails from a loading port, and what the instructor can do with her there.
import ./ship { Bay, Length, Slot }
import ./stacking { Container, is_over }
import ./stow { Stow }
import ./voyage { Call }

// Of those `aboard`, all but the ones `loaded` here are earlier cargo.
pub data Departure {
  bays: List<Bay>,
  aboard: List<Container>,
  loaded: List<Container>,
  shut_out: List<Container>,
}

// She sails from the last of these calls, or from home if there are none.
pub fn Departure.new(stow: Stow, made: [Call]) -> Departure {
  bays = stow.bays
  call = made.last()
    else return Departure { bays, aboard: stow.home_cargo, loaded: stow.home_cargo, shut_out: [] }
  shut_out = call.shut_out().map(it => it.box)
  Departure { bays, aboard: call.departing, loaded: call.loaded(), shut_out }
}

// Only these can be changed here.
pub fn Departure.own_cargo(self) -> List<Container> { @loaded + @shut_out }

pub fn Departure.earlier_cargo(self) -> List<Container> {
  @aboard.filter(box => not @loaded.has(box))
}

pub fn Departure.find(self, number: Int) -> Container? {
  @own_cargo().first_where(box => box.number == number)
}

pub fn Departure.tonnes(self) -> Int { @aboard.sum(box => box.tonnes) }

// The highest of this port's containers that stands over this one. A shifted long one may end up
// there too, but it doesn't count, since it can't be moved out of the way from here.
pub fn Departure.topmost_over(self, box: Container) -> Container? {
  if @shut_out.has(box) { return none }
  @loaded.filter(other => is_over(other.slot, box.slot)).max_by(other => other.slot.tier)
}

pub fn Departure.open_slots(self, length: Length) -> List<Slot> {
  stacking.open_slots(@bays, @aboard, length)
}

// The other slots that a container could be moved to. A buried one has none.
pub fn Departure.moves_for(self, box: Container) -> List<Slot> {
  if @shut_out.has(box) { return @open_slots(box.length()) }
  if @topmost_over(box) is not none { return [] }
  others = @aboard.filter(other => other != box)
  stacking.open_slots(@bays, others, box.length()).filter(slot => slot != box.slot)
}
