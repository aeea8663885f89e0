import json
import test_tabs { BrowserTab, css, open_tab }
import ../rules/helpers { baltic, kiel, one_row, oslo, riga, stack, at }
import ../rules/lesson { Lesson }

with test_tabs

fn open_cargo() -> BrowserTab {
  tab = open_tab("/")
  tab.click("II. The Cargo")
  tab
}

test "the traps are listed, and their containers are flagged" {
  tab = open_cargo()
  expect tab.is_visible("The voyage costs 10 extra lifts.")
  expect tab.texts(css(".flagged b")) == ["15", "16", "18", "17", "21"]
  expect tab.texts(css(".traps h3")) == ["Rotterdam", "Lisbon"]
  expect tab.texts(css(".traps li"))[3..]
    == ["No. 17 is on lid 2P, which must come off for No. 11.", "No. 21 stands over No. 20."]
}

test "a container is loaded as chosen, and is counted at each port that opens its lid" {
  tab = open_cargo()
  tab.click("Short, 20 ft")
  tab.click("Piraeus")
  tab.type("Weight in tonnes", "5")
  expect not tab.is_visible("Load bay 1, row 1, deck tier 2, aft")
  tab.click("Load bay 3, row 2, deck tier 1, aft")
  expect tab.attribute("No. 26, for Piraeus", "title")
    == "5 tonnes, in bay 3, row 2, deck tier 1, aft"
  expect tab.is_visible("The voyage costs 14 extra lifts.")
  expect tab.is_visible("Fig. 3. She leaves Felixstowe with 26 containers, weighing 452 tonnes.")
}

test "giving a buried container another port springs its trap" {
  tab = open_cargo()
  tab.click("No. 20, for Lisbon")
  expect tab.is_disabled("Take it off")
  tab.click("Piraeus")
  expect tab.is_visible("The voyage costs 8 extra lifts.")
}

test "a selected container tells its story, and can be moved, swapped and taken off" {
  tab = open_cargo()
  tab.click("No. 21, for Piraeus")
  expect tab.texts(css(".story li"))
    == ["Loaded at Felixstowe.", "Shifted at Lisbon: it stands over No. 20.", "Landed at Piraeus."]
  tab.type("Swap with", "No. 20, for Lisbon")
  tab.click("Swap")
  expect tab.texts(css(".story li")) == ["Loaded at Felixstowe.", "Landed at Piraeus."]
    and tab.value("Swap with") == ""
  tab.click("No. 11, for Rotterdam")
  tab.click("Move to bay 3, row 2, deck tier 1")
  expect tab.is_visible("The voyage costs no extra lifts.")
  tab.click("No. 11, for Rotterdam")
  tab.click("Take it off")
  expect tab.count(css(".aboard")) == 24 and tab.is_visible("The Next Container")
}

test "arrowing down the list of containers to swap with doesn't swap with the first" {
  tab = open_cargo()
  tab.click("No. 21, for Piraeus")
  tab.press_in("Swap with", "down")
  tab.press("down")
  expect tab.attribute("No. 21, for Piraeus", "title") == "13 tonnes, in bay 3, row 1, hold tier 2"
  expect tab.value("Swap with") == "4"
}

test "if the chosen port is removed, containers are loaded for the first one" {
  tab = open_cargo()
  tab.click("Genoa")
  tab.click("I. The Ship")
  tab.click("Remove Genoa")
  tab.click("II. The Cargo")
  tab.click("Load bay 3, row 2, deck tier 1")
  expect tab.is_visible("No. 26, for Rotterdam")
}

test "dragging moves or swaps a container, but never pulls one from under another" {
  tab = open_cargo()
  tab.resize(1360, 900)
  tab.drag("No. 20, for Lisbon", "Load bay 3, row 2, hold tier 1")
  expect tab.is_disabled("Undo") and tab.is_visible("Container No. 20")
  tab.drag("No. 20, for Lisbon", "No. 21, for Piraeus")
  expect tab.is_visible("The voyage costs 8 extra lifts.")
  tab.click("Done")
  tab.drag("No. 11, for Rotterdam", "Load bay 3, row 2, deck tier 1")
  expect tab.is_visible("The voyage costs no extra lifts.") and tab.count(css(".aboard")) == 25
}

test "in a narrow window, a container that's only nudged stays where it is" {
  tab = open_cargo()
  tab.resize(800, 1200)
  tab.point_at("No. 20, for Lisbon", 20.0, 25.0)
  tab.pointer_down()
  tab.point_at("No. 20, for Lisbon", 30.0, 25.0)
  tab.pointer_up()
  expect tab.attribute("No. 20, for Lisbon", "title") == "27 tonnes, in bay 3, row 1, hold tier 1"
}

test "at any width, the plan keeps still while a container is carried" {
  set_time_limit(2m)
  tab = open_cargo()
  tab.resize(each(390, 800, 1360), 2400)
  for pressed in ["No. 8, for Rotterdam", "No. 17, for Genoa", "Long, 40 ft"] {
    for carried in ["No. 16, for Genoa", "No. 20, for Lisbon"] {
      tab.click(pressed)
      before = tab.bounding_boxes(css(".tier"))
      tab.point_at(carried, 10.0, 10.0)
      tab.pointer_down()
      tab.point_at(carried, 25.0, 10.0)
      expect tab.count(css(".carried")) == 1 and tab.bounding_boxes(css(".tier")) == before
      tab.pointer_up()
      tab.press("escape")
    }
  }

  expect tab.is_disabled("Undo")
}

test "Escape calls off a drag" {
  tab = open_cargo()
  tab.resize(1360, 900)
  tab.point_at("No. 11, for Rotterdam", 10.0, 10.0)
  tab.pointer_down()
  tab.point_at("Load bay 3, row 2, deck tier 1", 10.0, 10.0)
  expect tab.count(css(".carried")) == 1
  tab.press("escape")
  tab.pointer_up()
  expect tab.count(css(".carried")) == 0 and tab.is_disabled("Undo")
}

test "the manifest can be sorted by weight" {
  tab = open_cargo()
  tab.click(css(".manifest th button", text: "Tonnes"))
  cells = tab.texts(css(".manifest td")).filter(it => it != "")
  expect cells[..21].chunks(7).map(row => row.join(" | ")) == [
    "24 | Rotterdam | short | 6 | Felixstowe | bay 3, row 1, deck tier 1, fore | 0",
    "8 | Rotterdam | long | 7 | Felixstowe | bay 1, row 2, deck tier 2 | 0",
    "18 | Lisbon | long | 8 | Felixstowe | bay 2, row 2, deck tier 2 | 1",
  ]
}

fn open_lesson(shown: Lesson) -> BrowserTab {
  tab = open_cargo()
  tab.store(:unsent, "lesson", json.encode(shown))
  tab
}

test "the manifest lists later cargo with its loading port, even if it's shut out" {
  tab = open_lesson(
    baltic(
      [one_row],
      [(at(:hold, 0, 0, :whole), riga)],
      [(oslo, stack(:hold, 0, :aft), kiel), (riga, stack(:deck, 0, :whole), kiel)],
    )
  )
  expect tab.texts(css(".manifest td")).filter(it => it != "").chunks(7).map(row => row.join(" | "))
    == [
      "1 | Riga | long | 10 | Leith | bay 1, row 1, hold tier 1 | 0",
      "2 | Kiel | short | 10 | Oslo (shut out) | bay 1, row 1, hold, aft | 0",
      "3 | Kiel | long | 10 | Riga | bay 1, row 1, deck | 0",
    ]
}
