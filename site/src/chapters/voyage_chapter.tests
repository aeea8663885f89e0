import test_tabs { BrowserTab, css, open_tab, wait }
import ../page_helpers { choose_sample, open_lesson, store_lesson }
import ../rules/helpers { busy_oslo }
import ../rules/samples

with test_tabs

fn open_voyage() -> BrowserTab {
  tab = open_tab("/")
  tab.set_frame_rate(4)
  tab.click("III. The Voyage")
  tab
}

test "on arrival, the plan shows what's due and what blocks it" {
  tab = open_voyage()
  expect tab.is_visible("Fig. 5. Rotterdam. She has 4 containers to land, and 4 in the way.")
  expect tab.texts(css(".due b")) == ["8", "11", "24", "25"]
  expect tab.texts(css(".flagged b")) == ["15", "16", "18", "17"]
  tab.click("Go to Lisbon")
  expect tab.texts(css(".flagged b")) == ["21"] and tab.count(css(".aboard")) == 21
  expect tab.is_visible("Extra lifts so far: 8")
}

test "a container is in one place at a time, even when the crane is hurried" {
  tab = open_voyage()
  tab.click("Next lift")
  tab.click("Next lift")
  expect tab.texts(css(".ashore")) == ["8"] and tab.texts(css(".crane")) == ["18"]
  expect tab.count(css(".aboard")) == 23 and tab.is_visible("Extra lifts so far: 1")
  tab.click("Back")
  wait(2s)
  expect tab.count(css(".aboard")) == 24 and tab.count(css(".crane")) == 0
}

test "a lid leaves the ship as it's hoisted, and reaches the quay as it's lowered" {
  tab = open_voyage()
  tab.click("Land No. 25, from bay 3, row 1, deck tier 1, aft.")
  tab.click("Next lift")
  expect tab.count(css(".shut-lid")) == 3 and tab.is_visible("Lids off: 0")
  wait(2s)
  expect tab.is_visible("Lids off: 1") and tab.is_visible("Lid 2P off")
  expect tab.is_visible("Landed: 3") and tab.is_visible("Set aside: 4")
}

test "Back from an arrival goes to the end of the port before" {
  tab = open_voyage()
  tab.click("Go to Lisbon")
  tab.click("Back")
  expect tab.is_visible("Fig. 5. Rotterdam. Put No. 18 back, in bay 2, row 2, deck tier 2.")
  expect tab.is_visible("Sail on")
}

test "the voyage plays to an empty ship, and stops" {
  tab = open_voyage()
  tab.click("Play")
  wait(2m)
  expect tab.is_visible("Extra lifts in all: 10") and tab.count(css(".aboard")) == 0
  expect tab.is_visible("Play") and tab.is_disabled("Next lift")
}

test "Play starts a finished voyage again" {
  tab = open_voyage()
  choose_sample(tab, "The Buried Box")
  tab.click("Play")
  wait(2m)
  expect tab.is_visible("Extra lifts in all: 4")
  tab.click("Play")
  expect tab.is_visible("Fig. 5. Kirkwall. Land No. 7, from bay 1, row 2, deck tier 1.")
  expect tab.is_visible("Extra lifts so far: 0")
}

test "on a device that asks for reduced motion, a lift is over at once, with no crane" {
  tab = open_lesson(samples.buried_box, "III. The Voyage")
  tab.set_reduced_motion(true)
  tab.click("Next lift")
  expect tab.texts(css(".ashore")) == ["7"] and tab.count(css(".crane")) == 0
}

test "undoing the port that she's in starts the voyage again" {
  tab = open_tab("/")
  tab.click("Add a port")
  tab.click("III. The Voyage")
  tab.click("Go to Port Star")
  expect tab.is_visible("She has nothing to land here.")
  tab.click("Undo")
  expect tab.count(css(".aboard")) == 25
}

test "redoing a bay's removal while the crane swings starts the voyage again" {
  tab = open_tab("/")
  tab.click("Remove bay 3")
  tab.click("Undo")
  tab.click("III. The Voyage")
  tab.click("Next lift")
  tab.click("Redo")
  expect tab.count(css(".aboard")) == 19
}

test "new cargo waits on the quay until the crane loads it" {
  tab = open_voyage()
  store_lesson(tab, busy_oslo())
  expect tab.is_visible(
    "Fig. 5. Oslo. She has 1 container to land, and 2 in the way. The port has 2 for her to load."
  )
  expect tab.texts(css(".new-cargo")) == ["5", "4"] and tab.count(css(".aboard")) == 3
  tab.click("Put No. 2 back, in bay 1, row 1, hold tier 1.")
  tab.click("Next lift")
  expect tab.texts(css(".new-cargo")) == ["5"] and tab.texts(css(".crane")) == ["4"]
  wait(2s)
  expect tab.texts(css(".aboard")) == ["2", "4"] and tab.is_visible("New cargo on the quay: 1")
  expect tab.is_visible("Extra lifts so far: 3")
}

test "at a port that only loads, the answers say there's nothing to land, and the voyage doesn't" {
  tab = open_lesson(samples.empty_ship, "II. The Cargo")
  tab.type("Loading at", "Bergen")
  tab.click("Load bay 1, row 1, hold tier 1")
  lifts: List<Text> = [
    "Take off lid 1.",
    "Load No. 1, in bay 1, row 1, hold tier 1.",
    "Put lid 1 back.",
  ]
  for button in ["V. The Papers", "Answer sheet"] { tab.click(button) }
  expect tab.texts(css(".handout section:first-of-type :is(h3, p)"))
    == ["Bergen: no extra lifts", "She has nothing to land here."]
  expect tab.texts(css(".handout section:first-of-type p + ol li")) == lifts
  tab.click("III. The Voyage")
  expect tab.texts(css(".itinerary :is(p, li)")) == lifts
}
