// Stored lessons that couldn't be read. Each one's text is kept until the instructor discards it.
import json
import page { StorageArea }
import storage
import ../rules/lesson { Lesson }

data Stored { area: StorageArea, key: Text, text: Text }

var stored = search()
live other_tabs = storage.watch("lesson", on.outside_change: search_again())

// They're sorted, so that none changes its place on the page when a save changes its key.
pub live texts = Set.of(@stored.map(it => it.text)).keys().sorted()

fn search() -> List<Stored> {
  var found = List<Stored>()
  for area in [StorageArea.unsent, StorageArea.local] {
    for key in Storage.keys(area) {
      text = Storage.get(area, key) else continue
      if is_unread(key, text) { found.push(Stored { area, key, text }) }
    }
  }

  found
}

// Before a slot saves over text that it can't read, it copies that to "lesson.unread", or else to
// "lesson.unread.2" and so on. If there's no room for the copy, it doesn't save.
fn is_unread(key: Str, text: Str) -> Bool {
  key.starts_with("lesson.unread") or (key == "lesson" and json.try_decode<Lesson>(text) is none)
}

pub fn search_again() { @stored = search() }

pub fn discard(text: Str) {
  for found in search() {
    if found.text == text { _ = Storage.set(found.area, found.key, none) }
  }

  search_again()
}
