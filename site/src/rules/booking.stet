// Later cargo, which is loaded at the ports of call. One such container goes through three forms.
// - The lesson saves it as a `Booking`, in `Stow.later_cargo`. That has a stack but no tier, since
//   its tier depends on what's aboard by then.
// - At its loading port, the voyage has it as a `Container` on the quay, in `Call.new_cargo`.
// - Once that port has tried it, its `Outcome` gives the slot that it got, or why it was shut out.
import json { Json }
import ./ports { Mark, Port }
import ./ship { Place }
import ./stacking { Container, Height, Number, Tonnes }

// It's loaded at `from`, for `port`. Of those that a port has for one stack, the lowest `turn` goes
// first.
pub data Booking {
  key number: Number,
  from: Mark,
  port: Mark,
  tonnes: Tonnes,
  place: Place,
  turn: Int,
  height: Height = :ordinary,
} where height == :ordinary or place.span == :whole

// As for a container, an ordinary height is left out of the edition code.
Booking is Json { omits_defaults = true }

// The container as the voyage has it on the quay. It's marked for the floor of its stack, and gets
// its true tier as it's loaded. What's listed or printed is a `Consignment`, which has none.
pub fn Booking.on_quay(self) -> Container {
  claim (result.number, result.port, result.tonnes, result.height)
    == (@number, @port, @tonnes, @height)
  claim result.slot.place() == @place

  Container { number: @number, port: @port, tonnes: @tonnes, slot: @place.floor(), height: @height }
}

// Whether she calls at its loading port, and at its own port after that.
pub fn Booking.suits(self, route: [Port]) -> Bool {
  loaded_at = route.find_where(port => port.mark == @from) else return false
  landed_at = route.find_where(port => port.mark == @port) else return false
  loaded_at < landed_at
}

// The holds are loaded before the deck, each by bay, then by row, and then in turn.
pub fn in_loading_order(bookings: [Booking]) -> List<Booking> {
  bookings.sorted_by(
    it => (it.place.level == :deck, it.place.bay, it.place.row, it.turn, it.number)
  )
}

// Gives them their turns in the order that they're listed here, and then lists them by number. So
// one design is always written in one way.
pub fn with_turns(queue: [Booking]) -> List<Booking> {
  var done = List<Booking>()
  for next in queue {
    turn =
      done.count(it => it.from == next.from and it.place.floor().shares_stack(next.place.floor()))
    done.push(Booking { ..next, turn })
  }

  done.sorted_by(it => it.number)
}
