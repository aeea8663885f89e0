import json
import test_tabs { css, open_tab }
import ../page_helpers { choose_sample }

with test_tabs

test "Undo brings back a brief that was written earlier, and then typed over" {
  tab = open_tab("/")
  tab.type("A word to the students", "Mind the hatch.")
  tab.click("V. The Papers")
  tab.type("A word to the students", "x")
  tab.click("Undo")
  expect tab.value("A word to the students") == "Mind the hatch."
}

test "each visit to a field is one step, for Undo and for Redo, by button or by key" {
  set_time_limit(2m)
  is_by_key = each(false, true)
  (chapter, field) = each(
    ("I. The Ship", "Title"),
    ("I. The Ship", "She is loaded at"),
    ("I. The Ship", "Name of the disc port"),
    ("II. The Cargo", "Weight in tonnes"),
    ("V. The Papers", "A word to the students"),
  )
  tab = open_tab("/")
  tab.click(chapter)
  if chapter == "II. The Cargo" { tab.click("No. 8, for Rotterdam") }
  versions: List<Text> = [tab.value(field), "11", "22", "30"]
  for typed in versions[1..] {
    tab.type(field, typed)
    if typed == "11" { tab.press("tab") } else { tab.click("Save a copy") }
  }

  for version in reverse versions[..3] {
    if is_by_key { tab.press_in(field, "ctrl+z") } else { tab.click("Undo") }
    expect tab.value(field) == version
  }

  for version in versions[1..] {
    if is_by_key { tab.press_in(field, "ctrl+shift+z") } else { tab.click("Redo") }
    expect tab.value(field) == version
  }
}

test "Ctrl+Z in a text field takes back the last step, and not a letter" {
  tab = open_tab("/")
  choose_sample(tab, "The Odd Pair")
  first_call = "Name of the disc port"
  tab.type(first_call, "Galle")
  tab.press("ctrl+z")
  expect tab.value(first_call) == "Colombo"
  tab.press("ctrl+shift+z")
  expect tab.value(first_call) == "Galle"

  tab.click("Remove bay 2")
  tab.click("Name of the square port")
  tab.press("ctrl+z")
  expect tab.count(css("[aria-label='Bay 2'] .tile")) == 6 and tab.value(first_call) == "Galle"

  tab.click("Add a port")
  tab.press("ctrl+z")
  expect tab.count(css(".port-row")) == 3
}

test "a lesson that an earlier version of the page kept is carried on" {
  tab = open_tab("/")
  tab.store(:local, "lesson", json.encode(samples.odd_pair))
  tab.reload()
  expect tab.value("Title") == "The Odd Pair"
  tab.click("Add a bay")
  tab.reload()
  expect tab.value("Title") == "The Odd Pair" and tab.count(css(".bay")) == 3
}

test "a lesson that's stored in the browser is still read if it has an unknown field" {
  tab = open_tab("/")
  tab.store(:unsent, "lesson", json.encode(samples.odd_pair).replace(`"home"`, `"extra":1,"home"`))
  tab.reload()
  expect tab.value("Title") == "The Odd Pair" and tab.count(css(".unread")) == 0
}
