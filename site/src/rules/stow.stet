// A ship with its cargo, and the changes that the instructor can make to it.
import json { Json }
import ./booking { Booking, in_loading_order, with_turns }
import ./consignment { Consignment, of_booking, of_home_cargo, with_fresh_turns }
import ./lading { is_new_cargo }
import ./ports { Mark }
import ./ship { Bay, Length, Place, Slot }
import ./stacking { Container, Height, Tonnes, is_sound }

pub const max_containers = 300

// `home_cargo` is aboard as she leaves home, and `later_cargo` is for the ports of call to load.
pub type Stow {
  pub readonly bays: List<Bay>,
  pub readonly home_cargo: List<Container>,
  pub readonly later_cargo: List<Booking> = [],
} where 1 <= bays.size <= ship.max_bays
  claim is_sound(@bays, @home_cargo)
  claim can_follow(@bays, @home_cargo, @later_cargo)

// These are their names in every saved lesson.
pub Stow is Json {
  home_cargo as "boxes"
  later_cargo as "later"
}

// A later container needs only a row, and a number of its own. Whether it finds room is for the
// voyage to say, so it never holds up a change to the tiers, the lids or where other cargo stands.
fn can_follow(bays: [Bay], boxes: [Container], bookings: [Booking]) -> Bool {
  boxes.size + bookings.size <= max_containers
    and bookings.all(it => it.place.bay < bays.size and it.place.row < bays[it.place.bay].rows)
    and bookings.all(a => bookings.count(b => b.number == a.number) == 1)
    and bookings.all(it => boxes.all(box => box.number != it.number))
}

pub fn Stow.new(bay: Bay) -> Stow { Stow { bays: [bay], home_cargo: [] } }

// Every change is proposed here. One that couldn't be built is refused, and changes nothing.
pub fn Stow.rearrange(
  edit self,
  take bays: List<Bay>,
  take boxes: List<Container>,
  take bookings: List<Booking>,
) -> ignorable Bool {
  claim result
    == (1 <= bays.size <= ship.max_bays
      and is_sound(bays, boxes)
      and can_follow(bays, boxes, bookings))
  claim if result {
    @bays == bays and @home_cargo == boxes and @later_cargo == bookings
  } else {
    identical(self, old self)
  }

  if not (1 <= bays.size <= ship.max_bays and is_sound(bays, boxes)) { return false }
  if not can_follow(bays, boxes, bookings) { return false }
  self = Stow { bays, home_cargo: boxes, later_cargo: bookings }
  true
}

pub fn Stow.has_later_cargo(self) -> Bool { not @later_cargo.is_empty() }

// Every container of the lesson, wherever it's loaded.
pub fn Stow.consignments(self) -> List<Consignment> {
  claim every it: Consignment {
    result.has(it)
      == ((any box in @home_cargo { of_home_cargo(box) == it })
        or any booked in @later_cargo { of_booking(booked) == it })
  }

  @home_cargo.map(of_home_cargo) + @later_cargo.map(of_booking)
}

pub fn Stow.tallest(self) -> Height {
  claim (result == :high_cube) == any it in @consignments() { it.height == :high_cube }

  if @consignments().any(it => it.height == :high_cube) { :high_cube } else { :ordinary }
}

// The port of call that loads this container, or none if it comes from home.
pub fn Stow.loading_port(self, number: Int) -> Mark? {
  @later_cargo.first_where(it => it.number == number)?.from
}

spec fn is_in_turn(bookings: [Booking], first: Container, second: Container) -> Bool {
  any a in bookings {
    a.number == first.number and any b in bookings {
      b.number == second.number and (a.turn <= b.turn or not first.slot.shares_stack(second.slot))
    }
  }
}

// The later cargo that this port of call has for her, in loading order.
pub fn Stow.bookings_at(self, port: Mark) -> List<Booking> {
  in_loading_order(@later_cargo.filter(it => it.from == port))
}

// The same, as the voyage has it on the quay.
pub fn Stow.new_cargo_at(self, port: Mark) -> List<Container> {
  claim is_permutation(result, @later_cargo.filter(it => it.from == port).map(it => it.on_quay()))
  claim is_new_cargo(@bays, [], result)
  claim every i in 0..result.size {
    every earlier in 0..i { is_in_turn(@later_cargo, result[earlier], result[i]) }
  }

  queue = @bookings_at(port)
  prove every a in queue { queue.count(b => b.number == a.number) <= 1 }
  prove every i in 0..queue.size {
    every earlier in 0..i { queue[i].number != queue[earlier].number }
  }

  queue.map(it => it.on_quay())
}

pub fn Stow.open_slots(self, length: Length) -> List<Slot> {
  stacking.open_slots(@bays, @home_cargo, length)
}

fn Stow.lowest_free_number(self) -> Int {
  taken = @consignments()
  var number = 1
  while taken.any(it => it.number == number) { number += 1 }
  number
}

// The new container is listed by its number, so that the answer sheet doesn't depend on the order
// of loading.
pub fn Stow.place(
  edit self,
  slot: Slot,
  port: Mark,
  tonnes: Tonnes,
  height: Height = :ordinary,
) -> ignorable Bool {
  new = Container { number: @lowest_free_number(), port, tonnes, slot, height }
  var boxes = @home_cargo
  boxes.insert(@home_cargo.count(box => box.number < new.number), new)
  @rearrange(@bays, boxes, @later_cargo)
}

// The new container takes the last turn in its stack.
pub fn Stow.book(
  edit self,
  from: Mark,
  place: Place,
  port: Mark,
  tonnes: Tonnes,
  height: Height = :ordinary,
) -> ignorable Bool {
  new = Booking { number: @lowest_free_number(), from, port, tonnes, place, turn: 0, height }
  @rearrange(@bays, @home_cargo, with_turns(in_loading_order(@later_cargo) + [new]))
}

// Proposes a whole new cargo, and sorts it into home cargo and later cargo.
pub fn Stow.revise(edit self, take bays: List<Bay>, cargo: [Consignment]) -> ignorable Bool {
  @rearrange(
    bays,
    cargo.filter_map(it => it.as_home_cargo()),
    cargo.filter_map(it => it.as_booking()),
  )
}

pub fn Stow.remove(edit self, number: Int) -> ignorable Bool {
  @revise(@bays, @consignments().filter(it => it.number != number))
}

pub fn Stow.relabel(edit self, number: Int, port: Mark, tonnes: Tonnes) -> ignorable Bool {
  var cargo = @consignments()
  at = position_of(number, cargo) else return false
  cargo[at] = Consignment { ..cargo[at], port, tonnes }
  @revise(@bays, cargo)
}

// A short container has no choice of height.
pub fn Stow.set_height(edit self, number: Int, height: Height) -> ignorable Bool {
  var cargo = @consignments()
  at = position_of(number, cargo) else return false
  if cargo[at].length() == :short { return false }
  cargo[at] = Consignment { ..cargo[at], height }
  @revise(@bays, cargo)
}

// A later container takes the last turn in the slot's stack.
pub fn Stow.move(edit self, number: Int, slot: Slot) -> ignorable Bool {
  var cargo = with_fresh_turns(@consignments())
  at = position_of(number, cargo) else return false
  cargo[at] = cargo[at].moved_to(slot, cargo.size)
  @revise(@bays, with_fresh_turns(cargo))
}

// Two containers of the same length and loading port change places, however deep they're buried.
pub fn Stow.swap(edit self, first: Int, second: Int) -> ignorable Bool {
  var cargo = with_fresh_turns(@consignments())
  i = position_of(first, cargo) else return false
  j = position_of(second, cargo) else return false
  (a, b) = (cargo[i], cargo[j])
  if a.length() != b.length() or a.loading_port() != b.loading_port() { return false }
  cargo[i] = Consignment { ..a, place: b.place, origin: b.origin }
  cargo[j] = Consignment { ..b, place: a.place, origin: a.origin }
  @revise(@bays, cargo)
}

fn position_of(number: Int, cargo: [Consignment]) -> Size? {
  cargo.find_where(it => it.number == number)
}

// The new bay goes at the stern, and is shaped like its neighbour.
pub fn Stow.add_bay(edit self) -> ignorable Bool {
  @rearrange(@bays + [@bays[@bays.size - 1]], @home_cargo, @later_cargo)
}

// Containers that no longer fit are taken off. A later one goes only if its row does.
pub fn Stow.reshape_bay(edit self, index: Size, bay: Bay) -> ignorable Bool {
  if index >= @bays.size { return false }
  var bays = @bays
  bays[index] = bay
  @revise(bays, @consignments().filter(it => it.is_within(bays)))
}

// The bay's containers go with it, and the bays behind it move up with theirs.
pub fn Stow.remove_bay(edit self, index: Size) -> ignorable Bool {
  if index >= @bays.size { return false }
  var bays = @bays, cargo = @consignments().filter(it => it.place.bay != index)
  bays.remove(index)
  for edit it in cargo {
    if it.place.bay > index { it.place.bay -= 1 }
  }

  @revise(bays, cargo)
}
