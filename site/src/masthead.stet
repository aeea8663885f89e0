// The book's title, and the buttons that act on the whole lesson.
import browser
import icons { Icon }
import json
import uploads
import widgets/dialog
import widgets/menus
import widgets/toasts
import ./rules/direction
import ./rules/lesson { Lesson }
import ./rules/lesson_file
import ./rules/samples
import ./state/desk
import ./state/unread

// This asks even after Save a copy, since the page can't tell whether that download was cancelled.
action switch_to(next: Lesson) {
  skip if running

  question = "Replace “{direction.isolated(desk.current.heading())}”?"
  detail = "Check that you’ve saved a copy. Undo can’t bring it back once you leave this page, "
    + "change the lesson in another tab, or make {desk.max_undo_steps} more changes."
  if samples.all.has(desk.current) or await dialog.confirm(question, detail, accept: "Replace") {
    desk.change(it => it = copy next)
  }
}

fn save_file() {
  Files.download(File([json.encode(desk.current)], "{desk.current.heading()}.json"))
}

action open_file(file: File) {
  queue if running

  text = await Files.read_text(file) else ""
  opened = lesson_file.read(text) catch refusal {
    toasts.show(refusal.describe(), kind: :error)
    return
  }

  switch_to(opened)
}

pub view Masthead() {
  <header class="masthead">
    <hgroup>
      <h1>"Cut " <i>"and"</i> " Fold Container Ship"</h1>
      <p>"A practical course in stowage, with models to be made in card"</p>
    </hgroup>
    <div class="row">
      <menus.Menu>
        view label() { <Icon name={icons.book_open}/>"Lessons" }
        for sample in samples.all key sample.heading() {
          <menus.MenuItem on.click={switch_to(sample)}>{sample.heading()}</menus.MenuItem>
        }
      </menus.Menu>
      <uploads.FileButton
        class="ghost"
        accept=".json"
        multiple={false}
        on.files={for file in value { open_file(file) }}
      >
        "Open…"
      </uploads.FileButton>
      <button class="ghost" on.click={save_file()}>"Save a copy"</button>
      <button
        class="ghost icon"
        aria-label="Undo"
        title="Undo"
        disabled={not desk.can_undo}
        on.click={desk.undo_change()}
      >
        <Icon name={icons.undo_2}/>
      </button>
      <button
        class="ghost icon"
        aria-label="Redo"
        title="Redo"
        disabled={not desk.can_redo}
        on.click={desk.redo_change()}
      >
        <Icon name={icons.redo_2}/>
      </button>
    </div>
    if not unread.texts.is_empty() {
      <div class="unread stack">
        for text in unread.texts { <UnreadNotice text={text}/> }
      </div>
    }
  </header>
}

view UnreadNotice(text: Str) {
  // This asks even after a download, since that may have been cancelled.
  action discard() {
    skip if running

    detail = "Check that you’ve downloaded it. Undo can’t bring it back."
    if await dialog.confirm("Discard this text?", detail, accept: "Discard", is_destructive: true) {
      desk.discard_unread(text)
    }
  }

  <div class="alert warning" role="alert">
    <p>
      "A lesson in this browser couldn’t be read, so a sample took its place. "
      "Its text is kept until you discard it."
      <code>{text.first_bytes(200)}</code>
    </p>
    <div class="row">
      <button on.click={Files.download(File([text], "Unreadable lesson.json"))}>
        "Download its text"
      </button>
      <button class="ghost" on.click={discard()}>"Discard it…"</button>
    </div>
  </div>
}
