// How the ports are named, on every screen and printout.
import json
import test_tabs { BrowserTab, css, open_tab }
import ./rules/lesson { Lesson }
import ./rules/samples

with test_tabs

fn open_lesson(shown: Lesson) -> BrowserTab {
  tab = open_tab("/")
  tab.store(:unsent, "lesson", json.encode(shown))
  tab
}

// The ports that the loading plan lists cargo from, and how much each has.
fn cargo_lists(tab: BrowserTab) -> List<Text> {
  tab.click("V. The Papers")
  tab.texts(css(".cargo-list h3")).map(it => Text(it.cut_text(" container").0))
}

fn base_of(tab: BrowserTab, number: Int) -> List<Text> {
  tab.click("IV. The Model")
  tab.texts(css(".sheets [data-piece='No. {number}'] [data-face=cover] text"))
}

test "if she calls at Bergen twice, the plan and the card say which call loads a container" {
  (call, cost) = each(("Bergen (disc)", "2 extra lifts"), ("Bergen (square)", "no extra lifts"))
  tab = open_lesson(samples.empty_ship)
  for (mark, name) in [("square", "Bergen"), ("diamond", "Oslo")] {
    tab.click("Add a port")
    tab.type("Name of the {mark} port", name)
  }

  tab.click("II. The Cargo")
  expect tab.texts(css(".margin option"))
    == ["Leith", "Bergen (disc)", "Reykjavik", "Bergen (square)"]
  tab.click(css("button", text: "Reykjavik"))
  tab.click("Load bay 2, row 1, hold tier 1")
  tab.type("Loading at", call)
  tab.click(css("button", text: "Oslo"))
  tab.click("Load bay 2, row 1, deck tier 1")
  expect tab.is_visible("The voyage costs {cost}.")
  expect tab.texts(css(".manifest td")).filter(it => it != "")[7..12]
    == ["2", "Oslo", "long", "18", call]
  tab.click("No. 2, for Oslo")
  expect tab.texts(css(".story li"))[0] == "Loaded at {call}."

  expect cargo_lists(tab)
    == ["Cargo from Leith, in loading order: 1", "Cargo from {call}, in loading order: 1"]
  expect tab.is_visible("From Leith → Bergen → Reykjavik → Bergen → Oslo")
  expect base_of(tab, 2) == ["Base of No. 2", "Loaded at {call}"]
  expect tab.count(css("[data-face=cover] [data-mark]")) == 0
}

test "a call back at the home port has its mark in words, and the home port doesn't" {
  tab = open_lesson(samples.new_over_old)
  tab.type("Name of the triangle port", "Hull ")
  expect cargo_lists(tab) == [
    "Cargo from Hull, in loading order: 7",
    "Cargo from Antwerp, in loading order: 3",
    "Cargo from Hull (triangle), in loading order: 1",
  ]
  tab.click("Answer sheet")
  expect tab.is_visible("The voyage costs 4 extra lifts.")
  expect base_of(tab, 11) == ["Base of No. 11", "Loaded at Hull (triangle)"]

  tab.click("I. The Ship")
  tab.type("Name of the triangle port", "Bilbao")
  expect base_of(tab, 11) == ["Base of No. 11", "Loaded at Bilbao"]
  expect tab.has_text(css(".sheets"), "Edition 9A4AFA")
}
