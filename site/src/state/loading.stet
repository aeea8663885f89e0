// What the instructor has in hand while she loads: a new container, or one that's aboard.
import ../rules/departure { Departure }
import ../rules/ports { Mark }
import ../rules/ship { Length, Slot }
import ../rules/stacking { Container, Tonnes }
import ./desk

pub var length = Length.long
pub var tonnes: Tonnes = 18
var wanted_port = Mark.disc
var selected_number: Int? = none

// The wanted port or the selected container may have gone since, as by an undo.
pub live port =
  (desk.current.route.first_where(it => it.mark == @wanted_port) else desk.current.route[0]).mark

pub live sailing = Departure(desk.current.stow, [])
pub live selected = @sailing.own_cargo().first_where(box => @selected_number == box.number)

pub live open_slots = match @selected {
  some(box) => @sailing.moves_for(box)
  none => @sailing.open_slots(@length)
}

pub fn choose_port(mark: Mark) { @wanted_port = mark }
pub fn choose_length(chosen: Length) { @length = chosen }
pub fn choose_tonnes(chosen: Tonnes) { @tonnes = chosen }
pub fn select(number: Int?) { @selected_number = number }

// Moves the selected container to the slot, or else loads a new one there.
pub fn fill(slot: Slot) {
  match @selected {
    some(box) => desk.change_stow(it => it.move(box.number, slot))
    none => desk.change_stow(it => it.place(slot, @port, @tonnes))
  }

  select(none)
}

pub fn revise(box: Container, field: Text? = none) {
  desk.change_stow(it => it.relabel(box.number, box.port, box.tonnes), field)
}

pub fn swap_with(number: Int) {
  box = @selected else return
  other = @sailing.find(number) else return
  desk.change_stow(it => it.swap(box, other))
}

pub fn remove_selected() {
  box = @selected else return
  if @sailing.topmost_over(box) is not none { return }
  desk.change_stow(it => it.remove(box.number))
  if @selected is none { select(none) }
}
