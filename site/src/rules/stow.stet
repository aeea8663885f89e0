// A ship with its cargo, and the changes that the instructor can make to it.
import json { Json }
import ./ports { Mark }
import ./ship { Bay, Length, Slot }
import ./stacking { Container, Tonnes, is_open, is_over, is_sound }

pub type Stow { pub readonly bays: List<Bay>, pub readonly boxes: List<Container> }
  where 1 <= bays.size <= ship.max_bays
  claim is_sound(@bays, @boxes)

pub Stow is Json

pub fn Stow.new(bay: Bay) -> Stow { Stow { bays: [bay], boxes: [] } }

// Every change is proposed here. One that couldn't be built is refused, and changes nothing.
pub fn Stow.rearrange(
  edit self,
  take bays: List<Bay>,
  take boxes: List<Container>,
) -> ignorable Bool {
  claim result == (1 <= bays.size <= ship.max_bays and is_sound(bays, boxes))
  claim if result { @bays == bays and @boxes == boxes } else { identical(self, old self) }

  if not (1 <= bays.size <= ship.max_bays and is_sound(bays, boxes)) { return false }
  self = Stow { bays, boxes }
  true
}

pub fn Stow.find(self, number: Int) -> Container? {
  @boxes.first_where(box => box.number == number)
}

pub fn Stow.tonnes(self) -> Int { @boxes.sum(box => box.tonnes) }

// The highest container that stands over this one.
pub fn Stow.topmost_over(self, box: Container) -> Container? {
  @boxes.filter(other => is_over(other.slot, box.slot)).max_by(other => other.slot.tier)
}

pub fn Stow.open_slots(self, length: Length) -> List<Slot> {
  ship.slots(@bays).filter(slot => slot.span.length == length and is_open(slot, @bays, @boxes))
}

// The other slots that a container could be moved to. A buried one has none.
pub fn Stow.moves_for(self, box: Container) -> List<Slot> {
  var lifted = copy self
  if not lifted.remove(box.number) { return [] }
  lifted.open_slots(box.length()).filter(slot => slot != box.slot)
}

// The new container gets the lowest number that's free. It's listed by that number, so that the
// answer sheet doesn't depend on the order of loading.
pub fn Stow.place(edit self, slot: Slot, port: Mark, tonnes: Tonnes) -> ignorable Bool {
  var number = 1
  while @find(number) is not none { number += 1 }
  var boxes = @boxes
  boxes.insert(number - 1, Container { number, port, tonnes, slot })
  @rearrange(@bays, boxes)
}

pub fn Stow.remove(edit self, number: Int) -> ignorable Bool {
  @rearrange(@bays, @boxes.filter(box => box.number != number))
}

// Puts each of these containers in place of the one that has its number.
pub fn Stow.revise(edit self, revised: [Container]) -> ignorable Bool {
  @rearrange(@bays, @boxes.map(box => revised.first_where(it => it.number == box.number) else box))
}

// Two containers of the same length change places, however deep they're buried.
pub fn Stow.swap(edit self, a: Container, b: Container) -> ignorable Bool {
  a.length() == b.length()
    and @revise([Container { ..a, slot: b.slot }, Container { ..b, slot: a.slot }])
}

// The new bay goes at the stern, and is shaped like its neighbour.
pub fn Stow.add_bay(edit self) -> ignorable Bool {
  @rearrange(@bays + [@bays[@bays.size - 1]], @boxes)
}

// Containers that no longer fit are taken off.
pub fn Stow.reshape_bay(edit self, index: Size, bay: Bay) -> ignorable Bool {
  if index >= @bays.size { return false }
  var bays = @bays
  bays[index] = bay
  kept = @boxes.filter(box => box.slot.is_within(bays))
  @rearrange(bays, kept)
}

// The bay's containers go with it, and the bays behind it move up with theirs.
pub fn Stow.remove_bay(edit self, index: Size) -> ignorable Bool {
  if index >= @bays.size { return false }
  var bays = @bays, boxes = @boxes.filter(box => box.slot.bay != index)
  bays.remove(index)
  for edit box in boxes {
    if box.slot.bay > index { box.slot.bay -= 1 }
  }

  @rearrange(bays, boxes)
}
