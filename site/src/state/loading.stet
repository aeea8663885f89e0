// What the instructor has in hand while she loads: a new container, or one of that port's own.
import ../rules/departure { Departure }
import ../rules/ports { Mark, Port }
import ../rules/ship { Length, Slot }
import ../rules/stacking { Container, Height, Tonnes }
import ../rules/stow { max_containers }
import ./desk

pub var length = Length.long
pub var tonnes: Tonnes = 18
var wanted_height = Height.ordinary
var wanted_from: Mark? = none
var wanted_port = Mark.disc
var selected_number: Int? = none

// A short container is never a high cube.
pub live height = if @length == :long { @wanted_height } else { Height.ordinary }

// She can load at home, or at any call but the last.
pub live loading_ports = desk.current.route[..desk.current.route.size - 1].map(it => it.mark)

// The wanted ports or the selected container may have gone since, as by an undo.
pub live calls_made: Int =
  @loading_ports.find_where(it => @wanted_from == it).map(at => at + 1) else 0

pub live from = @loading_ports[..@calls_made].last()
pub live ports_ahead: List<Port> = desk.current.route[@calls_made..]
pub live port = (@ports_ahead.first_where(it => it.mark == @wanted_port) else @ports_ahead[0]).mark

pub live sailing = Departure(desk.current.stow, desk.calls[..@calls_made])
pub live selected = @sailing.own_cargo().first_where(box => @selected_number == box.number)
pub live is_at_limit = desk.consignments.size == max_containers

pub live open_slots: List<Slot> = match @selected {
  some(box) => @sailing.moves_for(box)
  none => if @is_at_limit { [] } else { @sailing.open_slots(@length) }
}

pub fn load_after(calls: Int) { @wanted_from = @loading_ports[..calls].last() }
pub fn choose_port(mark: Mark) { @wanted_port = mark }
pub fn choose_length(chosen: Length) { @length = chosen }
pub fn choose_height(chosen: Height) { @wanted_height = chosen }
pub fn choose_tonnes(chosen: Tonnes) { @tonnes = chosen }
pub fn select(number: Int?) { @selected_number = number }

// Moves the selected container to the slot, or else loads a new one there.
pub fn fill(slot: Slot) {
  match @selected {
    some(box) => desk.change_stow(it => it.move(box.number, slot))
    none => match @from {
      some(mark) => desk.change_stow(it => it.book(mark, slot.place(), @port, @tonnes, @height))
      none => desk.change_stow(it => it.place(slot, @port, @tonnes, @height))
    }
  }

  select(none)
}

pub fn revise(box: Container, field: Text? = none) {
  desk.change_stow(it => it.relabel(box.number, box.port, box.tonnes), field)
}

pub fn set_height(number: Int, chosen: Height) {
  desk.change_stow(it => it.set_height(number, chosen))
}

pub fn swap_with(number: Int) {
  box = @selected else return
  desk.change_stow(it => it.swap(box.number, number))
}

pub fn remove_selected() {
  box = @selected else return
  if @sailing.topmost_over(box) is not none { return }
  desk.change_stow(it => it.remove(box.number))
  if @selected is none { select(none) }
}
