import test_tabs { css, open_tab, wait }
import ./page_helpers { choose_sample }

with test_tabs

test "the first screen shows a loaded ship" {
  tab = open_tab("/")
  expect tab.count(css(".ship-picture .aboard")) == 25 and tab.count(css(".shut-lid")) == 4
}

// If this changes, change README.md too.
test "README's first lesson runs as shown" {
  tab = open_tab("/")
  choose_sample(tab, "An Empty Ship")
  tab.type("Title", "Week 1")

  tab.click("II. The Cargo")
  tab.click("Load bay 1, row 1, hold tier 1")
  tab.click(css("button", text: "Reykjavik"))
  tab.click("Load bay 1, row 1, hold tier 2")
  tab.click("Load bay 1, row 1, deck tier 1")
  expect tab.texts(css(".traps :is([role=status], li)")) == [
    "The voyage costs 4 extra lifts.",
    "No. 3 is on lid 1, which must come off for No. 1.",
    "No. 2 stands over No. 1.",
  ]

  tab.set_frame_rate(4)
  for button in ["III. The Voyage", "Play"] { tab.click(button) }
  wait(1m)
  expect tab.is_visible("Extra lifts in all: 4")

  tab.click("IV. The Model")
  expect tab.is_visible("2 holds, 2 lids and 3 containers. A long one folds to 81 × 16 × 17 mm.")
  expect tab.texts(css(".margin .primary")) == ["Print 2 sheets of card"]
  expect tab.texts(css(".sheets svg"))[0]
    .contains("Sheet 1 of 2 · Scale 1:150 · A4 · Edition 196438")

  tab.click("V. The Papers")
  expect tab.is_visible("Cargo: 3 containers, 54 tonnes")
  for button in ["Print the loading plan", "Answer sheet", "Print the answer sheet"] {
    tab.click(button)
  }

  expect tab.texts(css(".handout h3")) == ["Bergen: 4 extra lifts", "Reykjavik: no extra lifts"]
  expect tab.texts(css(".handout section:first-of-type li")) == [
    "Lift No. 3 off: it is on lid 1, which must come off for No. 1.",
    "Take off lid 1.",
    "Lift No. 2 off: it stands over No. 1.",
    "Land No. 1, from bay 1, row 1, hold tier 1.",
    "Put No. 2 back, in bay 1, row 1, hold tier 1.",
    "Put lid 1 back.",
    "Put No. 3 back, in bay 1, row 1, deck tier 1.",
  ]

  tab.click("Save a copy")
  expect tab.downloads()[0].name == "Week 1.json"
}

test "Undo can't erase what another tab has done" {
  (first, second) = (open_tab("/"), open_tab("/"))
  first.click("Add a bay")
  expect first.is_enabled("Undo")
  second.click("Remove bay 1")
  expect first.count(css(".tile")) == 17 and first.count(css(".bay")) == 3
  expect first.is_disabled("Undo")
}

test "work goes on when the browser's storage is full" {
  tab = open_tab("/")
  tab.set_storage_full(true)
  tab.click("Add a bay")
  expect tab.count(css(".bay")) == 4
}

test "the browser asks before the page is left, just while it has work that couldn't be saved" {
  tab = open_tab("/")
  tab.set_storage_full(true)
  tab.click("Add a bay")
  tab.set_storage_full(false)
  tab.click("Add a port")
  tab.reload()
  expect tab.browser_messages() == [] and tab.count(css(".bay")) == 4
  tab.set_storage_full(true)
  tab.click("Add a port")
  tab.click("Dismiss")
  tab.reload()
  expect tab.browser_messages() == ["Leave site?"]
}

test "the keys act on a selected container only while it can be seen" {
  tab = open_tab("/")
  tab.click("II. The Cargo")
  tab.click("No. 8, for Rotterdam")
  tab.click("I. The Ship")
  tab.press("delete")
  expect tab.count(css(".aboard")) == 25
  tab.click("II. The Cargo")
  tab.press("delete")
  expect tab.count(css(".aboard")) == 24
  tab.press("ctrl+z")
  tab.click("No. 8, for Rotterdam")
  tab.press("escape")
  expect tab.is_visible("The Next Container")
}

test "wherever the focus is, the keys give the same lesson as the Undo and Redo buttons" {
  set_time_limit(2m)
  tab = open_tab("/")
  choose_sample(tab, "The Buried Box")
  tab.type("Title", "Week 3")
  tab.click("Undo")
  undone = tab.stored(:unsent, "lesson")
  tab.click("Redo")
  redone = tab.stored(:unsent, "lesson")
  expect undone != redone

  tab.click(Chapter.all[each(0..5)].title)
  stops = tab.count(css(".spread :is(button, input, select, textarea, [tabindex='0'])"))
  for _ in 0..=stops {
    tab.press("tab")
    tab.press("ctrl+z")
    expect tab.stored(:unsent, "lesson") == undone
    tab.press("ctrl+shift+z")
    expect tab.stored(:unsent, "lesson") == redone
  }
}

test "behind an open question, the keys neither undo nor redo" {
  tab = open_tab("/")
  tab.type("Title", "Week 3")
  for button in ["Add a bay", "Undo", "Lessons", "An Empty Ship"] { tab.click(button) }
  hers = tab.stored(:unsent, "lesson")
  for key in ["ctrl+z", "ctrl+shift+z"] {
    tab.press(key)
    expect tab.is_visible("Replace “Week 3”?") and tab.stored(:unsent, "lesson") == hers
  }
}

test "any list can be looked through by its arrow keys, and leaves its chapter as it was" {
  set_time_limit(2m)
  tab = open_tab("/")
  shown = Chapter.all[each(0..5)]
  tab.click(shown.title)
  if shown == :cargo { tab.click("No. 21, for Piraeus") }
  lists: List<Text> = match shown {
    :ship => ["Lids of bay 1", "Lids of bay 2", "Lids of bay 3"]
    :cargo => ["Loading at", "Swap with"]
    :voyage => []
    :model => ["Paper", "Scale", "Piece"]
    :papers => ["Paper"]
  }

  // The manifest has a list of its own, which is never shown.
  expect tab.count(css("select:not(.manifest *)")) == lists.size
  for list in lists {
    (before, chosen) = (tab.texts(css(".spread")), tab.value(list))
    tab.press_in(list, "down")
    expect tab.is_focused(list)
    if tab.value(list) != chosen { tab.press("up") }
    expect tab.texts(css(".spread")) == before and tab.value(list) == chosen
  }
}

test "every chapter fits a phone, with cargo or without" {
  tab = open_tab("/")
  tab.resize(390, 800)
  choose_sample(tab, each("Under the Hatch", "New over Old", "An Empty Ship"))
  tab.click("More rows in bay 2")
  for shown in Chapter.all {
    tab.click(shown.title)
    expect not tab.overflows_horizontally(css("html"))
  }
}

test "no chapter breaks under random use" {
  set_time_limit(5m)
  tab = open_tab("/")
  tab.set_frame_rate(4)
  tab.click(Chapter.all[each(0..5)].title)
  tab.run_random_steps(60)
}

test "nor does one break when there's later cargo" {
  set_time_limit(5m)
  tab = open_tab("/")
  tab.set_frame_rate(4)
  for button in ["Lessons", "New over Old", "II. The Cargo"] { tab.click(button) }
  tab.type("Loading at", "Antwerp")
  tab.click(Chapter.all[each(0..3)].title)
  tab.run_random_steps(60)
}
