// The lesson that's being worked on. It's saved in the browser, and every change can be undone.
import storage
import extra/undo
import ../rules/lesson { Lesson }
import ../rules/samples
import ../rules/stow { Stow }
import ../rules/voyage

var history = undo.History<Lesson>.new(max_steps: 200)

// The field that made the last change, so that a run of typing is undone as one step.
var last_field: Text? = none

live saved = storage.slot("lesson", samples.under_the_hatch, on.outside_change: forget_history())

pub live current = @saved.value
pub live bays = @current.stow.bays
pub live boxes = @current.stow.boxes
pub live calls = voyage.sail(@current.stow, @current.route)
pub live is_unreadable = @saved.is_unreadable
pub live can_undo = @history.can_undo()
pub live can_redo = @history.can_redo()

pub fn change(make_change: fn(edit Lesson), field: Text? = none) {
  var next = copy @current
  make_change(edit next)
  if next == @current { return }
  if field is none or field != @last_field { @history.record(@current) }
  @last_field = field
  @saved.set(next)
}

pub fn change_stow(make_change: fn(edit Stow), field: Text? = none) {
  change(it => it.change_stow(make_change), field)
}

pub fn undo_change() {
  var shown = copy @current
  if @history.undo(edit shown) { @saved.set(shown) }
  @last_field = none
}

pub fn redo_change() {
  var shown = copy @current
  if @history.redo(edit shown) { @saved.set(shown) }
  @last_field = none
}

// Undo would otherwise erase what another tab has done.
fn forget_history() {
  @history.clear()
  @last_field = none
}
