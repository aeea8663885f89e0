import widgets/dialog
import widgets/shortcuts
import widgets/tabs
import widgets/toasts
import ./chapters/cargo_chapter { CargoChapter }
import ./chapters/model_chapter { ModelChapter }
import ./chapters/papers_chapter { PapersChapter }
import ./chapters/ship_chapter { ShipChapter }
import ./chapters/voyage_chapter { VoyageChapter }
import ./masthead { Masthead }
import ./state/desk
import ./state/loading

table Chapter | title: Str {
  ship        | "I. The Ship"
  cargo       | "II. The Cargo"
  voyage      | "III. The Voyage"
  model       | "IV. The Model"
  papers      | "V. The Papers"
}

var chapter = Chapter.ship

type Command = undo | redo | deselect | remove

var listener = shortcuts.Listener()

fn commands() -> List<shortcuts.Command<Command>> {
  var found: List<shortcuts.Command<Command>> = [
    shortcuts.Command { id: Command.undo, label: "Undo", keys: "mod+z" },
    shortcuts.Command { id: Command.redo, label: "Redo", keys: "mod+shift+z" },
  ]

  if @chapter == :cargo and loading.selected is not none {
    found.push(shortcuts.Command { id: Command.deselect, label: "Done", keys: "escape" })
    found.push(shortcuts.Command { id: Command.remove, label: "Take it off", keys: "delete" })
  }

  found
}

fn obey(command: Command) {
  match command {
    :undo => desk.undo_change()
    :redo => desk.redo_change()
    :deselect => loading.select(none)
    :remove => loading.remove_selected()
  }
}

// The listener would leave Ctrl+Z to a text field. The browser's own undo goes a letter at a time,
// and knows nothing of the lesson.
fn hear(key: KeyEvent) {
  is_typing = key.in_text_field and not (key.ctrl or key.meta)
  obey(@listener.press(KeyEvent { ..key, in_text_field: is_typing }, commands()) else return)
}

view Page() {
  <main class="book light" on.keydown={hear(event)} on.focusin={desk.end_step()}>
    <Masthead/>
    <tabs.Tabs
      id="chapters"
      class="contents"
      aria-label="Chapters"
      items={Chapter.all}
      selected={@chapter}
      on.select={@chapter = value}
    >
      view label(item) { {item.title} }
    </tabs.Tabs>
    <tabs.Panel id="chapters">
      match @chapter {
        :ship => <ShipChapter/>
        :cargo => <CargoChapter/>
        :voyage => <VoyageChapter/>
        :model => <ModelChapter/>
        :papers => <PapersChapter/>
      }
    </tabs.Panel>
    <toasts.ToastList/>
    <dialog.ConfirmDialog/>
  </main>
}
