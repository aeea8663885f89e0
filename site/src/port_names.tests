// How the ports are named, on every screen and printout.
import test_tabs { BrowserTab, css }
import ./page_helpers { open_lesson }
import ./rules/helpers { shut_out_at_oslo }
import ./rules/ports { Mark }
import ./rules/samples

with test_tabs

// The ports that the loading plan lists cargo from, and how much each has.
fn cargo_lists(tab: BrowserTab) -> List<Text> {
  tab.click("V. The Papers")
  tab.texts(css(".cargo-list h3")).map(it => Text(it.cut_text(" container").0))
}

fn base_of(tab: BrowserTab, number: Int) -> List<Text> {
  tab.click("IV. The Model")
  tab.texts(css(".sheets [data-piece='No. {number}'] [data-face=cover] text"))
}

test "if she calls at Bergen twice, the plan and the card say which call loads a container" {
  (call, cost) = each(("Bergen (disc)", "2 extra lifts"), ("Bergen (square)", "no extra lifts"))
  tab = open_lesson(samples.empty_ship)
  for (mark, name) in [("square", "Bergen"), ("diamond", "Oslo")] {
    tab.click("Add a port")
    tab.type("Name of the {mark} port", name)
  }

  tab.click("II. The Cargo")
  expect tab.texts(css(".margin option"))
    == ["Leith", "Bergen (disc)", "Reykjavik", "Bergen (square)"]
  tab.click(css("button", text: "Reykjavik"))
  tab.click("Load bay 2, row 1, hold tier 1")
  tab.type("Loading at", call)
  tab.click(css("button", text: "Oslo"))
  tab.click("Load bay 2, row 1, deck tier 1")
  expect tab.is_visible("The voyage costs {cost}.")
  expect tab.texts(css(".manifest td")).filter(it => it != "")[7..12]
    == ["2", "Oslo", "long", "18", call]
  tab.click("No. 2, for Oslo")
  expect tab.texts(css(".story li"))[0] == "Loaded at {call}."

  expect cargo_lists(tab)
    == ["Cargo from Leith, in loading order: 1", "Cargo from {call}, in loading order: 1"]
  expect tab.is_visible("From Leith → Bergen → Reykjavik → Bergen → Oslo")
  expect base_of(tab, 2) == ["Base of No. 2", "Loaded at {call}"]
  expect tab.count(css("[data-face=cover] [data-mark]")) == 0
}

test "a call back at the home port has its mark in words, and the home port doesn't" {
  tab = open_lesson(samples.new_over_old)
  tab.type("Name of the triangle port", "Hull ")
  expect cargo_lists(tab) == [
    "Cargo from Hull, in loading order: 7",
    "Cargo from Antwerp, in loading order: 3",
    "Cargo from Hull (triangle), in loading order: 1",
  ]
  tab.click("Answer sheet")
  expect tab.is_visible("The voyage costs 4 extra lifts.")
  expect base_of(tab, 11) == ["Base of No. 11", "Loaded at Hull (triangle)"]

  tab.click("I. The Ship")
  tab.type("Name of the triangle port", "Bilbao")
  expect base_of(tab, 11) == ["Base of No. 11", "Loaded at Bilbao"]
  expect tab.has_text(css(".sheets"), "Edition 9A4AFA")
}

// How often these say "Bergen" with no mark in words after it.
fn bare_names(texts: [Text]) -> Int {
  texts.sum(it => it.split_text("Bergen").list()[1..].count(rest => not rest.starts_with(" (")))
}

fn expect_marks(tab: BrowserTab) {
  beside_marks = tab.texts(css(":has(> .flag, > [data-mark])"))
  expect tab.has_text(css("main"), "Bergen")
  expect bare_names(tab.texts(css("main"))) == bare_names(beside_marks)
  expect bare_names(tab.texts(css("option"))) == 0
  expect beside_marks.all(it => not it.contains("Bergen ("))
  for name in ["title", "aria-label"] {
    expect tab.count(css("[{name}*=Bergen]:not([{name}*='Bergen ('])")) == 0
  }
}

test "wherever a port that's called at again is named, its mark is beside it or in words" {
  set_time_limit(2m)
  var shown = each(samples.new_over_old, shut_out_at_oslo())
  for mark in Mark.all { shown.rename_port(mark, "Bergen") }
  tab = open_lesson(shown)
  tab.click("II. The Cargo")
  for calls_made in ["0", "1", "2"] {
    tab.type("Loading at", calls_made)
    expect_marks(tab)
    for number in tab.texts(css("button.tile b")) {
      tab.click(css("[aria-label^='No. {number},']"))
      expect_marks(tab)
    }
  }

  for place in ["III. The Voyage", "IV. The Model", "V. The Papers", "Answer sheet"] {
    tab.click(place)
    expect_marks(tab)
  }

  tab.click("I. The Ship")
  for row in ["first-child", "last-child"] {
    tab.click(css(".route li:{row} .port-row button"))
    expect tab.has_text(css(".toasts"), "Bergen")
    expect_marks(tab)
    tab.click("Undo")
  }
}
