// Saving a lesson as a file, and opening one that may have been edited by hand.
import json
import test_tabs { css, open_tab, wait }
import ./page_helpers { choose_file, open_copy_elsewhere, open_lesson }
import ./rules/helpers { buried_at_oslo, heightened }
import ./rules/samples

with test_tabs

test "a saved copy opens on another computer" {
  home = open_tab("/")
  home.click("Remove bay 1")
  expect open_copy_elsewhere(home).count(css(".aboard")) == 17
  expect home.downloads()[0].name == "Under the Hatch.json"
}

test "a file whose cargo couldn't be built is refused" {
  (sound, damaged) = each(
    (`"tier":0`, `"tier":2`),
    (`"port":"disc"`, `"port":"star"`),
    (`"number":2`, `"number":1`),
    (`"number":2`, `"number":12345`),
  )
  tab = open_tab("/")
  choose_file(tab, json.encode(samples.buried_box).replace(sound, damaged))
  expect tab.is_visible("That file isn’t a lesson that this page can build.")
    and tab.is_disabled("Undo")
}

test "a file with cargo bound for no later port is refused, and her lesson stays" {
  hers = json.encode(buried_at_oslo())
  tab = open_lesson(buried_at_oslo())
  choose_file(tab, hers.replace(`"port":"square"`, `"port":"disc"`))
  expect tab.is_visible(
    "That file isn’t a lesson that this page can build. No. 2 is bound for no later port."
  )
  expect tab.stored(:unsent, "lesson") == hers and not tab.is_visible("Replace")
}

fn refusal_for(field: Str) -> Text {
  "That file isn’t a lesson that this page can build. It has an unknown field, “{field}”."
}

test "a file with a misspelt field is refused by a notice that names it, and her lesson stays" {
  (sound, edited, field) = each(
    (`"later"`, `"Later"`, "Later"),
    (`"number":7,`, `"number":7,"heigth":"high_cube",`, "heigth"),
    (`"number":8,`, `"number":8,"heigth":"high_cube",`, "heigth"),
    (`"tonnes"`, `"tons"`, "tons"),
  )
  tab = open_tab("/")
  for button in ["Lessons", "New over Old", "Save a copy", "Lessons", "Under the Hatch"] {
    tab.click(button)
  }

  tab.click("V. The Papers")
  saved = tab.downloads()[0].text()
  choose_file(tab, saved.replace(sound, edited))
  expect tab.is_visible(refusal_for(field)) and tab.has_text(css(".handout"), "Edition 7296EF")
  choose_file(tab, saved)
  expect tab.has_text(css(".handout"), "Edition 9A4AFA")
}

test "one notice gives both an unknown field and the cargo that's bound for no later port" {
  tab = open_lesson(samples.new_over_old)
  tab.click("Save a copy")
  edited = tab.downloads()[0]
    .text()
    .replace(`"number":8,"from":"disc","port":"square"`, `"number":8,"from":"disc","port":"disc"`)
    .replace(`"number":9,`, `"number":9,"colour":"red",`)
  choose_file(tab, edited)
  expect tab.is_visible(refusal_for("colour") + " No. 8 is bound for no later port.")
  expect tab.count(css(".toasts button")) == 1 and tab.is_disabled("Undo")
}

// It has ten objects, and between them every field that a file can have.
fn fullest_file() -> Text { json.encode(heightened(buried_at_oslo(), [1, 2])) }

test "no field is passed over, whatever it's called and wherever it is in a file" {
  set_time_limit(5m)
  file = fullest_file()
  pieces = file.split('\{').list()
  at = each(1..=10)
  expect pieces.size == 11
  (before, after) = (pieces[..at].join("\{"), pieces[at..].join("\{"))
  known = file.split_text(`":`).list().filter_map(it => it.cut_last('"').1).map(it => Text(it))
  tab = open_tab("/")
  for field in Set.of(known + ["Later", "stow.later", ""]) {
    edited = "{before}\{\"{field}\":null,{after}"
    choose_file(tab, edited)
    expect tab.is_disabled("Undo")

    // A field that belongs here is refused for being given twice.
    if not tab.is_visible(refusal_for(field)) {
      expect json.parse(edited) fails json.Error { cause: :duplicate_name, .. }
    }

    wait(1m)
  }
}

test "an unknown field is named even if it's repeated, deep, or after another fault" {
  deep = "[".repeat(500) + "]".repeat(500)
  (sound, edited) = each(
    (`"turn":`, Text(`"extra":1,"extra":2,"turn":`)),
    (`"turn":`, "\"extra\":{deep},\"turn\":"),
    (`"turn":0`, Text(`"turn":"first","extra":1`)),
  )
  tab = open_tab("/")
  choose_file(tab, fullest_file().replace(sound, edited))
  expect tab.is_visible(refusal_for("extra")) and tab.is_disabled("Undo")
}

test "the notice of an unknown field stays on a phone's screen, however long the name" {
  tab = open_tab("/")
  tab.resize(390, 800)
  choose_file(tab, fullest_file().replace("later", "W".repeat(5000)))
  expect tab.has_text(css(".toasts"), "unknown field, “WWW")
  for it in tab.bounding_boxes(css(".toasts *")) {
    expect it.x >= 0.0 and it.x + it.width <= 390.0 and it.y >= 0.0
  }
}

test "a file that says nothing unknown still opens, however it's written" {
  (plain, edited) = each(
    (`"title"`, `"\u0074itle"`),
    (`"tonnes":27`, `"tonnes":27.0`),
    (`"tonnes":27`, `"tonnes":27,"height":"ordinary"`),
    (`"later":[]`, `"later":null`),
    (`"brief":"`, `"brief":"\ud83d`),
  )
  file = json.encode(samples.under_the_hatch)
  expect file.contains(plain)
  tab = open_lesson(samples.empty_ship)
  choose_file(tab, file.replace(plain, edited))
  tab.click("V. The Papers")
  expect tab.has_text(css(".handout"), "Edition 7296EF")
}
