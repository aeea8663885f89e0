// A ship with its cargo, and the changes that the instructor can make to it.
import json { Json }
import ./booking { Booking, in_loading_order, with_turns }
import ./ports { Mark }
import ./ship { Bay, Length, Place, Slot }
import ./stacking { Container, Tonnes, is_open, is_over, is_sound }

pub const max_containers = 300

// `boxes` are aboard as she leaves home, and `later` are for the ports of call to load.
pub type Stow {
  pub readonly bays: List<Bay>,
  pub readonly boxes: List<Container>,
  pub readonly later: List<Booking> = [],
} where 1 <= bays.size <= ship.max_bays
  claim is_sound(@bays, @boxes)
  claim can_follow(@bays, @boxes, @later)

pub Stow is Json

// A later container needs only a row, and a number of its own. Whether it finds room is for the
// voyage to say, so it never holds up a change to the tiers, the lids or where other cargo stands.
fn can_follow(bays: [Bay], boxes: [Container], later: [Booking]) -> Bool {
  boxes.size + later.size <= max_containers
    and later.all(it => it.place.bay < bays.size and it.place.row < bays[it.place.bay].rows)
    and later.all(a => later.count(b => b.number == a.number) == 1)
    and later.all(it => boxes.all(box => box.number != it.number))
}

pub fn Stow.new(bay: Bay) -> Stow { Stow { bays: [bay], boxes: [], later: [] } }

// Every change is proposed here. One that couldn't be built is refused, and changes nothing.
pub fn Stow.rearrange(
  edit self,
  take bays: List<Bay>,
  take boxes: List<Container>,
  take later: List<Booking>,
) -> ignorable Bool {
  claim result
    == (1 <= bays.size <= ship.max_bays
      and is_sound(bays, boxes)
      and can_follow(bays, boxes, later))
  claim if result {
    @bays == bays and @boxes == boxes and @later == later
  } else {
    identical(self, old self)
  }

  if not (1 <= bays.size <= ship.max_bays and is_sound(bays, boxes)) { return false }
  if not can_follow(bays, boxes, later) { return false }
  self = Stow { bays, boxes, later }
  true
}

pub fn Stow.has_later_cargo(self) -> Bool { not @later.is_empty() }

// Every container of the lesson, wherever it's loaded.
pub fn Stow.containers(self) -> List<Container> { @boxes + @later.map(it => it.container()) }

// The port of call that loads this container, or none if it comes from home.
pub fn Stow.loading_port(self, number: Int) -> Mark? {
  @later.first_where(it => it.number == number)?.from
}

// What a port of call has for her, in loading order.
pub fn Stow.cargo_from(self, port: Mark) -> List<Container> {
  in_loading_order(@later.filter(it => it.from == port)).map(it => it.container())
}

pub fn Stow.find(self, number: Int) -> Container? {
  @boxes.first_where(box => box.number == number)
}

pub fn Stow.tonnes(self) -> Int { @boxes.sum(box => box.tonnes) }

// The highest container that stands over this one.
pub fn Stow.topmost_over(self, box: Container) -> Container? {
  @boxes.filter(other => is_over(other.slot, box.slot)).max_by(other => other.slot.tier)
}

pub fn Stow.open_slots(self, length: Length) -> List<Slot> {
  ship.slots(@bays).filter(slot => slot.span.length == length and is_open(slot, @bays, @boxes))
}

// The other slots that a container could be moved to. A buried one has none.
pub fn Stow.moves_for(self, box: Container) -> List<Slot> {
  var lifted = copy self
  if not lifted.remove(box.number) { return [] }
  lifted.open_slots(box.length()).filter(slot => slot != box.slot)
}

fn Stow.lowest_free_number(self) -> Int {
  taken = Set.of(@containers().map(box => Int(box.number)))
  var number = 1
  while taken.has(number) { number += 1 }
  number
}

// The new container is listed by its number, so that the answer sheet doesn't depend on the order
// of loading.
pub fn Stow.place(edit self, slot: Slot, port: Mark, tonnes: Tonnes) -> ignorable Bool {
  number = @lowest_free_number()
  var boxes = @boxes
  boxes.insert(@boxes.count(box => box.number < number), Container { number, port, tonnes, slot })
  @rearrange(@bays, boxes, @later)
}

// The new container takes the last turn in its stack.
pub fn Stow.book(
  edit self,
  from: Mark,
  place: Place,
  port: Mark,
  tonnes: Tonnes,
) -> ignorable Bool {
  new = Booking { number: @lowest_free_number(), from, port, tonnes, place, turn: 0 }
  @rearrange(@bays, @boxes, with_turns(in_loading_order(@later) + [new]))
}

pub fn Stow.remove(edit self, number: Int) -> ignorable Bool {
  @rearrange(
    @bays,
    @boxes.filter(box => box.number != number),
    @later.filter(it => it.number != number),
  )
}

// Puts each of these containers in place of the one that has its number.
pub fn Stow.revise(edit self, revised: [Container]) -> ignorable Bool {
  boxes = @boxes.map(box => revised.first_where(it => it.number == box.number) else box)
  @rearrange(@bays, boxes, @later)
}

// Two containers of the same length change places, however deep they're buried.
pub fn Stow.swap(edit self, a: Container, b: Container) -> ignorable Bool {
  a.length() == b.length()
    and @revise([Container { ..a, slot: b.slot }, Container { ..b, slot: a.slot }])
}

// The new bay goes at the stern, and is shaped like its neighbour.
pub fn Stow.add_bay(edit self) -> ignorable Bool {
  @rearrange(@bays + [@bays[@bays.size - 1]], @boxes, @later)
}

// Containers that no longer fit are taken off. A later one goes only if its row does.
pub fn Stow.reshape_bay(edit self, index: Size, bay: Bay) -> ignorable Bool {
  if index >= @bays.size { return false }
  var bays = @bays
  bays[index] = bay
  kept = @boxes.filter(box => box.slot.is_within(bays))
  @rearrange(bays, kept, @later.filter(it => it.place.floor().is_within(bays)))
}

// The bay's containers go with it, and the bays behind it move up with theirs.
pub fn Stow.remove_bay(edit self, index: Size) -> ignorable Bool {
  if index >= @bays.size { return false }
  var bays = @bays, boxes = @boxes.filter(box => box.slot.bay != index)
  bays.remove(index)
  for edit box in boxes {
    if box.slot.bay > index { box.slot.bay -= 1 }
  }

  var later = @later.filter(it => it.place.bay != index)
  for edit it in later {
    if it.place.bay > index { it.place.bay -= 1 }
  }

  @rearrange(bays, boxes, later)
}
