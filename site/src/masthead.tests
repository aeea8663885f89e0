import crc
import test_tabs { BrowserTab, TabStorageArea, css, open_tab, role, wait }
import ./card/pieces
import ./page_helpers { choose_file, open_copy_elsewhere, open_lesson }
import ./rules/helpers { buried_at_oslo, heightened, low_deck, oslo_then_riga, tilting_cargo }

with test_tabs

test "a sample replaces another at once, but asks before it replaces new work" {
  tab = open_tab("/")
  tab.click("Lessons")
  tab.click("The Buried Box")
  expect tab.count(css(".aboard")) == 7
  tab.type("Title", "Week 3")
  for (answer, title) in [("Cancel", "Week 3"), ("Replace", "An Empty Ship")] {
    tab.click("Lessons")
    tab.click("An Empty Ship")
    tab.click(answer)
    expect tab.value("Title") == title
  }

  tab.click("Undo")
  expect tab.value("Title") == "Week 3"
}

// Her lesson, "Mine", is about to be replaced.
fn ask_to_replace() -> BrowserTab {
  tab = open_tab("/")
  tab.type("Title", "Mine")
  for button in ["Lessons", "An Empty Ship"] { tab.click(button) }
  tab
}

test "the Replace question gives all three limits of Undo" {
  expect ask_to_replace().is_visible(
    "Check that you’ve saved a copy. Undo can’t bring it back once you leave this page, "
      + "change the lesson in another tab, or make 200 more changes."
  )
}

// What she might do after replacing a lesson, and the words that would warn her of it.
table Sequel          | warning: Str {
  reload              | "leave this page"
  change_in_other_tab | "in another tab"
  print_in_other_tab  | "print"
  make_199_changes    | "199 more changes"
  make_200_changes    | "200 more changes"
}

fn make_changes(tab: BrowserTab, count: Int) {
  for i in 0..count {
    tab.click("{if i % 2 == 0 { "More" } else { "Fewer" }} rows in bay 1")
  }
}

test "Undo brings back a replaced lesson, unless she does what the question warned of" {
  set_time_limit(5m)
  sequel = Sequel.all[each(0..5)]
  tab = ask_to_replace()
  was_warned = tab.has_text(css("dialog"), sequel.warning)
  tab.click("Replace")
  match sequel {
    :reload => tab.reload()
    :change_in_other_tab => open_tab("/").click("Add a bay")
    :print_in_other_tab => {
      other = open_tab("/")
      other.click("V. The Papers")
      other.type("Paper", "A3")
      other.click("Print the loading plan")
    }
    :make_199_changes => make_changes(tab, 199)
    :make_200_changes => make_changes(tab, 200)
  }

  for _ in 0..200 {
    if tab.is_disabled("Undo") or tab.value("Title") == "Mine" { break }
    tab.click("Undo")
  }

  expect (tab.value("Title") == "Mine") == not was_warned
  if was_warned { expect tab.is_disabled("Undo") }
}

// A page isn't told when its download is cancelled or blocked.
test "pressing Save a copy doesn't let a lesson be replaced unasked" {
  tab = open_tab("/")
  tab.type("Title", "Week 3")
  tab.click("Save a copy")
  tab.click("Lessons")
  tab.click("An Empty Ship")
  expect tab.is_visible("Replace “Week 3”?")
}

type Errand = save | reload | edit_and_undo | decline_sample | decline_file

test "whatever else she does, her own lesson stays until she agrees to replace it" {
  set_time_limit(2m)
  tab = open_tab("/")
  tab.type("Title", "Week 3")
  first = Errand.all[each(0..5)]
  for errand in Errand.all.flat_map(next => [first, next]) {
    match errand {
      :save => tab.click("Save a copy")
      :reload => tab.reload()
      :edit_and_undo => for button in ["Add a bay", "Undo"] { tab.click(button) }
      :decline_sample => for button in ["Lessons", "An Empty Ship"] { tab.click(button) }
      :decline_file => choose_file(tab, json.encode(samples.odd_pair))
    }

    if tab.is_visible("Cancel") { tab.click("Cancel") }
    expect tab.value("Title") == "Week 3"
  }
}

test "a saved copy opens on another computer" {
  home = open_tab("/")
  home.click("Remove bay 1")
  expect open_copy_elsewhere(home).count(css(".aboard")) == 17
  expect home.downloads()[0].name == "Under the Hatch.json"
}

test "a file whose cargo couldn't be built is refused" {
  (sound, damaged) = each(
    (`"tier":0`, `"tier":2`),
    (`"port":"disc"`, `"port":"star"`),
    (`"number":2`, `"number":1`),
    (`"number":2`, `"number":12345`),
  )
  tab = open_tab("/")
  choose_file(tab, json.encode(samples.buried_box).replace(sound, damaged))
  expect tab.is_visible("That file isn’t a lesson that this page can build.")
    and tab.is_disabled("Undo")
}

test "a file with cargo bound for no later port is refused, and her lesson stays" {
  hers = json.encode(buried_at_oslo())
  tab = open_lesson(buried_at_oslo())
  choose_file(tab, hers.replace(`"port":"square"`, `"port":"disc"`))
  expect tab.is_visible(
    "That file isn’t a lesson that this page can build. No. 2 is bound for no later port."
  )
  expect tab.stored(:unsent, "lesson") == hers and not tab.is_visible("Replace")
}

test "a lesson that can't be read from storage is reported" {
  tab = open_tab("/")
  tab.store(each(TabStorageArea.unsent, TabStorageArea.local), "lesson", "[]")
  tab.reload()
  expect tab.has_text(role(:alert), "couldn’t be read") and tab.count(css(".aboard")) == 25
}

test "a lesson that can't be read can be downloaded, until she discards it" {
  hers = oslo_then_riga([low_deck], tilting_cargo)
  text = json.encode(hers).replace(json.encode(hers.stow.boxes[0]) + ",", "")
  tab = open_tab("/")
  tab.store(each(TabStorageArea.unsent, TabStorageArea.local), "lesson", text)
  tab.reload()
  tab.type("Title", "Week 4")
  tab.click("Undo")
  tab.reload()
  expect tab.has_text(css(".masthead"), "couldn’t be read")
  tab.click("Download its text")
  expect tab.downloads()[0].body == text.bytes
  tab.click("Discard it…")
  tab.click("Discard")
  expect not tab.has_text(css(".masthead"), "couldn’t be read")
  tab.reload()
  expect not tab.has_text(css(".masthead"), "couldn’t be read")
}

test "a lesson that an earlier version of the page kept is carried on" {
  tab = open_tab("/")
  tab.store(:local, "lesson", json.encode(samples.odd_pair))
  tab.reload()
  expect tab.value("Title") == "The Odd Pair"
  tab.click("Add a bay")
  tab.reload()
  expect tab.value("Title") == "The Odd Pair" and tab.count(css(".bay")) == 3
}

fn open_older(file: [u8], is_stored: Bool) -> BrowserTab {
  tab = open_lesson(samples.empty_ship)
  if is_stored {
    tab.store(:unsent, "lesson", file.utf8() else panic("it isn't text"))
    tab.reload()
  } else {
    choose_file(tab, file)
  }

  tab
}

// Under the Hatch, as the page saved it before cargo could be loaded at the ports of call.
const older_file: [u8] = embed "older_lesson.json"

// If this fails, card and papers that have already been printed no longer match new ones.
test "a lesson from before there was later cargo keeps its edition, card and papers" {
  tab = open_older(older_file, each(true, false))
  tab.click("IV. The Model")
  var printed = tab.texts(css(".sheets svg"))
  expect printed[6].contains("Sheet 7 of 7 · Scale 1:150 · A4 · Edition 7296EF")
  for place in ["V. The Papers", "Answer sheet"] {
    tab.click(place)
    printed.append(tab.texts(css(".handout")))
  }

  expect tab.is_visible("The voyage costs 10 extra lifts.")
  expect crc.crc32(0, printed.join("").words().list().join("")) == 3235145149
}

// New over Old, as the page saved it before there were high cubes.
const later_file: [u8] = embed "later_lesson.json"

test "a lesson from before there were high cubes keeps its edition, card and answers" {
  tab = open_older(later_file, each(true, false))
  tab.click("IV. The Model")
  var printed = tab.texts(css(".sheets svg"))
  expect printed[3].contains("Sheet 4 of 4 · Scale 1:150 · A4 · Edition 9A4AFA")
  for piece in pieces.pieces_of(samples.new_over_old.stow) {
    drawn = ".sheets [data-piece='{piece.label()}']"
    printed.push(tab.attribute(css(drawn), "transform") else panic("it has no place"))
    printed.push(tab.attribute(css("{drawn} .cut"), "d") else panic("it has no outline"))
  }

  tab.click("V. The Papers")
  tab.click("Answer sheet")
  printed.append(tab.texts(css(".handout")))
  expect tab.is_visible("The voyage costs 4 extra lifts.")
  expect crc.crc32(0, printed.join("").words().list().join("")) == 1539023208
}

fn refusal_for(field: Str) -> Text {
  "That file isn’t a lesson that this page can build. It has an unknown field, “{field}”."
}

test "a file with a misspelt field is refused by a notice that names it, and her lesson stays" {
  (sound, edited, field) = each(
    (`"later"`, `"Later"`, "Later"),
    (`"number":7,`, `"number":7,"heigth":"high_cube",`, "heigth"),
    (`"number":8,`, `"number":8,"heigth":"high_cube",`, "heigth"),
    (`"tonnes"`, `"tons"`, "tons"),
  )
  tab = open_tab("/")
  for button in ["Lessons", "New over Old", "Save a copy", "Lessons", "Under the Hatch"] {
    tab.click(button)
  }

  tab.click("V. The Papers")
  saved = tab.downloads()[0].text()
  choose_file(tab, saved.replace(sound, edited))
  expect tab.is_visible(refusal_for(field)) and tab.has_text(css(".handout"), "Edition 7296EF")
  choose_file(tab, saved)
  expect tab.has_text(css(".handout"), "Edition 9A4AFA")
}

// It has ten objects, and between them every field that a file can have.
fn fullest_file() -> Text { json.encode(heightened(buried_at_oslo(), [1, 2])) }

test "no field is passed over, whatever it's called and wherever it is in a file" {
  set_time_limit(5m)
  file = fullest_file()
  pieces = file.split('\{').list()
  at = each(1..=10)
  expect pieces.size == 11
  (before, after) = (pieces[..at].join("\{"), pieces[at..].join("\{"))
  known = file.split_text(`":`).list().filter_map(it => it.cut_last('"').1).map(it => Text(it))
  tab = open_tab("/")
  for field in Set.of(known + ["Later", "stow.later", ""]) {
    edited = "{before}\{\"{field}\":null,{after}"
    choose_file(tab, edited)
    expect tab.is_disabled("Undo")

    // A field that belongs here is refused for being given twice.
    if not tab.is_visible(refusal_for(field)) {
      expect json.parse(edited) fails json.Error { cause: :duplicate_name, .. }
    }

    wait(1m)
  }
}

test "an unknown field is named even if it's repeated, deep, or after another fault" {
  deep = "[".repeat(500) + "]".repeat(500)
  (sound, edited) = each(
    (`"turn":`, Text(`"extra":1,"extra":2,"turn":`)),
    (`"turn":`, "\"extra\":{deep},\"turn\":"),
    (`"turn":0`, Text(`"turn":"first","extra":1`)),
  )
  tab = open_tab("/")
  choose_file(tab, fullest_file().replace(sound, edited))
  expect tab.is_visible(refusal_for("extra")) and tab.is_disabled("Undo")
}

test "the notice of an unknown field stays on a phone's screen, however long the name" {
  tab = open_tab("/")
  tab.resize(390, 800)
  choose_file(tab, fullest_file().replace("later", "W".repeat(5000)))
  expect tab.has_text(css(".toasts"), "unknown field, “WWW")
  for it in tab.bounding_boxes(css(".toasts *")) {
    expect it.x >= 0.0 and it.x + it.width <= 390.0 and it.y >= 0.0
  }
}

test "a file that says nothing unknown still opens, however it's written" {
  (plain, edited) = each(
    (`"title"`, `"\u0074itle"`),
    (`"tonnes":27`, `"tonnes":27.0`),
    (`"tonnes":27`, `"tonnes":27,"height":"ordinary"`),
    (`"later":[]`, `"later":null`),
    (`"brief":"`, `"brief":"\ud83d`),
  )
  file = json.encode(samples.under_the_hatch)
  expect file.contains(plain)
  tab = open_older(file.replace(plain, edited), false)
  tab.click("V. The Papers")
  expect tab.has_text(css(".handout"), "Edition 7296EF")
}

test "a lesson that's stored in the browser is still read if it has an unknown field" {
  tab = open_older(json.encode(samples.odd_pair).replace(`"home"`, `"extra":1,"home"`), true)
  expect tab.value("Title") == "The Odd Pair" and tab.count(css(".unread")) == 0
}
