// The lesson that's being worked on. It's saved in the browser, and every change can be undone.
import router
import storage
import extra/undo
import ../rules/lesson { Lesson }
import ../rules/samples
import ../rules/stow { Stow }
import ./unread

pub const max_undo_steps = 200

var history = undo.History<Lesson>.new(max_steps: max_undo_steps)

// The field that made the last change, so that a run of typing is undone as one step.
var last_field: Text? = none

// Of the browser's areas, only `:unsent` outlasts a crash.
live saved = storage.slot(
  "lesson",
  samples.under_the_hatch,
  area: :unsent,
  on.outside_change: forget_history(),
)

// Earlier versions of the page kept the lesson here, and it stands in until the first change.
// Copying it over as the page opens could overwrite a lesson that's still coming back from a crash.
live earlier = storage.slot("lesson", samples.under_the_hatch)
live has_moved = @saved.found is not none or @saved.is_unreadable

pub live current = if @has_moved { @saved.value } else { @earlier.value }
pub live bays = @current.stow.bays
pub live home_cargo = @current.stow.home_cargo
pub live consignments = @current.stow.consignments()
pub live tallest = @current.stow.tallest()
pub live calls = @current.sail()
pub live can_undo = @history.can_undo()
pub live can_redo = @history.can_redo()

task guard_unsaved_work {
  run while @saved.has_failed

  await router.ask_before_leaving("This browser couldn’t keep the lesson. Leave anyway?")
}

// A save may set aside an unreadable text that this tab never heard of.
fn save(lesson: Lesson) {
  @saved.set(lesson)
  unread.search_again()
}

pub fn change(make_change: fn(edit Lesson), field: Text? = none) {
  var next = copy @current
  make_change(edit next)
  if next == @current { return }
  if field is none or field != @last_field { @history.record(@current) }
  @last_field = field
  save(next)
}

pub fn change_stow(make_change: fn(edit Stow), field: Text? = none) {
  change(it => it.change_stow(make_change), field)
}

// The next change will be undone by itself, even if it's to the same field as the last.
pub fn end_step() { @last_field = none }

pub fn undo_change() {
  var shown = copy @current
  if @history.undo(edit shown) { save(shown) }
  end_step()
}

pub fn redo_change() {
  var shown = copy @current
  if @history.redo(edit shown) { save(shown) }
  end_step()
}

// If the text was still in the lesson's place, what's on the desk takes that place. Left empty, it
// would give way to an earlier version's lesson.
pub fn discard_unread(text: Str) {
  (shown, was_in_place) = (copy @current, @saved.is_unreadable)
  unread.discard(text)
  if was_in_place { save(shown) }
}

// Undo would otherwise erase what another tab has done.
fn forget_history() {
  @history.clear()
  end_step()
}
