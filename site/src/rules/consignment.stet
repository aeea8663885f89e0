// Any container of the lesson, whichever port loads it. Home cargo and later cargo are saved apart,
// but they're changed, listed and printed in this one form.
import ./booking { Booking, in_loading_order, with_turns }
import ./ports { Mark, Port }
import ./ship { Bay, Length, Place, Slot, TierIndex }
import ./stacking { Container, Height, Number, Tonnes }

// Home cargo has a tier in its stack, where later cargo has only a turn.
pub type Origin = home(tier: TierIndex) | call(from: Mark, turn: Int)

pub data Consignment {
  key number: Number,
  port: Mark,
  tonnes: Tonnes,
  height: Height,
  place: Place,
  origin: Origin,
} where height == :ordinary or place.span == :whole

pub fn of_home_cargo(box: Container) -> Consignment {
  claim (result.number, result.port, result.tonnes, result.height)
    == (box.number, box.port, box.tonnes, box.height)
  claim result.place == box.slot.place() and result.origin == :home(box.slot.tier)

  Container { number, port, tonnes, slot, height } = box
  Consignment { number, port, tonnes, height, place: slot.place(), origin: :home(slot.tier) }
}

pub fn of_booking(booked: Booking) -> Consignment {
  claim (result.number, result.port, result.tonnes, result.height)
    == (booked.number, booked.port, booked.tonnes, booked.height)
  claim result.place == booked.place and result.origin == :call(booked.from, booked.turn)

  Booking { number, from, port, tonnes, place, turn, height } = booked
  Consignment { number, port, tonnes, height, place, origin: :call(from, turn) }
}

pub fn Consignment.as_home_cargo(self) -> Container? {
  :home(tier) = @origin else return none
  Container {
    number: @number,
    port: @port,
    tonnes: @tonnes,
    slot: @place.at(tier),
    height: @height,
  }
}

pub fn Consignment.as_booking(self) -> Booking? {
  :call(from, turn) = @origin else return none
  Booking {
    number: @number,
    from,
    port: @port,
    tonnes: @tonnes,
    place: @place,
    turn,
    height: @height,
  }
}

// So a change to one container leaves the others just as they were saved.
pub proof fn each_is_saved_as_it_was(box: Container, booked: Booking) {
  claim of_home_cargo(box).as_home_cargo() == box and of_home_cargo(box).as_booking() is none
  claim of_booking(booked).as_booking() == booked and of_booking(booked).as_home_cargo() is none
}

pub fn Consignment.length(self) -> Length { @place.span.length }

// The port of call that loads it, or none if it comes from home.
pub fn Consignment.loading_port(self) -> Mark? {
  if @origin is :call(from, _) { from } else { none }
}

fn Consignment.tier(self) -> TierIndex? {
  if @origin is :home(tier) { tier } else { none }
}

pub fn Consignment.describe_place(self) -> Text { @place.describe(@tier()) }

// A later container needs only its row.
pub fn Consignment.is_within(self, bays: [Bay]) -> Bool {
  @place.at(@tier() else 0).is_within(bays)
}

// Whether it's a later container that this route would leave with no later port.
pub fn Consignment.is_misrouted(self, route: [Port]) -> Bool {
  @as_booking() is some(booked) and not booked.suits(route)
}

// It takes the slot's tier if it's loaded at home, and otherwise this turn.
pub fn Consignment.moved_to(self, slot: Slot, turn: Int) -> Consignment {
  origin: Origin = match @origin {
    :home(_) => :home(slot.tier)
    :call(from, _) => :call(from, turn)
  }

  Consignment { ..self, place: slot.place(), origin }
}

// Counts each stack's turns from 0 again. They may have gaps, and a file's may be tied or huge.
pub fn with_fresh_turns(cargo: [Consignment]) -> List<Consignment> {
  bookings = with_turns(in_loading_order(cargo.filter_map(it => it.as_booking())))
  cargo.filter(it => it.origin is :home(_)) + bookings.map(of_booking)
}
