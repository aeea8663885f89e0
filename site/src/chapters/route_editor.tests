import json
import test_tabs { BrowserTab, css, open_tab }
import ../page_helpers { open_lesson }
import ../rules/helpers { baltic, buried_at_oslo, kiel, one_row, oslo, riga, stack }
import ../rules/samples

with test_tabs

test "a new port is ready to be named, and typing its name is undone as one step" {
  tab = open_tab("/")
  tab.click("Add a port")
  expect tab.is_focused("Name of the star port")
  tab.type("Name of the star port", "Su")
  tab.type("Name of the star port", "Suez")
  expect tab.is_visible("Remove Suez")
  tab.click("Undo")
  expect tab.value("Name of the star port") == "" and tab.is_visible("Remove Port Star")
}

test "removing a port passes its cargo on" {
  tab = open_tab("/")
  tab.click("Remove Rotterdam")
  expect tab.is_visible("The cargo for Rotterdam now goes to Lisbon.")
  expect tab.count(css(".tile [data-mark=triangle]")) == 4 + 6
}

test "the ports can be put in another order" {
  tab = open_tab("/")
  tab.press_in(css(".route li:first-child > button"), "space")
  tab.press("down")
  tab.press("space")
  expect tab.value(css(".route li:first-child input")) == "Lisbon"
}

fn on_desk(tab: BrowserTab) -> lesson.Lesson {
  json.decode<lesson.Lesson>(tab.stored(:unsent, "lesson") else panic("nothing is stored"))
}

fn destinations(tab: BrowserTab) -> List<(Int, Mark)> {
  on_desk(tab).stow.consignments().map(box => (box.number, box.port))
}

test "an order that puts a container's port before its loading is refused, and names it" {
  tab = open_lesson(buried_at_oslo())
  tab.press_in(css(".route li:last-child > button"), "space")
  for key in ["up", "up", "space"] { tab.press(key) }
  expect tab.is_visible("She can’t call in that order: No. 2 would be loaded after its port.")
  expect tab.value(css(".route li:last-child input")) == "Kiel" and tab.is_disabled("Undo")
  tab.press_in(css(".route li:last-child > button"), "space")
  for key in ["up", "space"] { tab.press(key) }
  expect on_desk(tab).route.map(port => port.mark) == [oslo, kiel, riga]
}

test "removing a port takes off what's loaded there, and one Undo brings both back" {
  tab = open_lesson(buried_at_oslo())
  tab.click("Remove Oslo")
  expect tab.is_visible("No. 2 was taken off, as she no longer loads at Oslo. You can undo it.")
  expect destinations(tab) == [(1, riga)]
  tab.click("Undo")
  expect on_desk(tab) == buried_at_oslo()
}

test "removing the last port passes later cargo back, until it has no later port" {
  tab = open_lesson(buried_at_oslo())
  tab.click("Remove Kiel")
  expect tab.is_visible("The cargo for Kiel now goes to Riga.")
  expect destinations(tab) == [(1, riga), (2, riga)]
  tab.click("II. The Cargo")
  expect tab.is_visible("The voyage costs no extra lifts.")
  tab.click("I. The Ship")
  tab.click("Remove Riga")
  expect tab.is_visible("The cargo for Riga now goes to Oslo.")
  expect tab.is_visible("No. 2 was taken off, as no port is left after Oslo. You can undo it.")
  expect destinations(tab) == [(1, oslo)]
}

test "home cargo and later cargo both keep their height and place when their port is removed" {
  tab = open_lesson(samples.new_over_old, "II. The Cargo")
  for (from, number) in [("Hull", 5), ("Antwerp", 8)] {
    tab.type("Loading at", from)
    tab.click("No. {number}, for Porto")
    tab.click("High cube")
  }

  for button in ["I. The Ship", "Remove Porto"] { tab.click(button) }
  expect tab.is_visible("The cargo for Porto now goes to Bilbao.")
  expect tab.is_visible("No. 11 was taken off, as no port is left after Bilbao. You can undo it.")
  tab.click("V. The Papers")
  expect tab.texts(css(".cargo-list tbody tr")).filter(row => row.contains("HC")) == [
    "5 Bilbao long, HC 29 t bay 2, row 1, hold tier 1",
    "8 Bilbao long, HC 20 t bay 1, row 1, hold",
  ]
  tab.click("II. The Cargo")
  expect tab.is_visible("The voyage costs 2 extra lifts.")
  expect tab.texts(css(".traps li")) == ["No. 7 is on lid 2, which must come off for No. 9."]
}

test "cargo isn't said to be passed on if all of it was taken off" {
  tab = open_lesson(baltic([one_row], [], [(riga, stack(:hold, 0, :whole), kiel); 2]))
  tab.click("Remove Kiel")
  expect tab.is_visible(
    "No. 1 and No. 2 were taken off, as no port is left after Riga. You can undo it."
  )
  expect not tab.is_visible("The cargo for Kiel now goes to Riga.")
}

test "the notice of a great deal of cargo taken off still fits the screen" {
  tab = open_lesson(baltic([one_row], [], [(oslo, stack(:hold, 0, :whole), kiel); 108]))
  tab.click("Remove Oslo")
  expect tab.has_text(
    css("body"),
    "No. 19, No. 20 and 88 more were taken off, as she no longer loads at Oslo.",
  )
}
