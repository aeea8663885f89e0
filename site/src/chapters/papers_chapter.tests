import json
import test_tabs { BrowserTab, css, open_tab }
import ../rules/helpers { at, stow_of }
import ../rules/samples
import ../rules/ship { Bay }
import ../rules/lesson

with test_tabs

fn open_papers(shown: lesson.Lesson) -> BrowserTab {
  tab = open_tab("/")
  tab.store(:local, "lesson", json.encode(shown))
  tab.click("V. The Papers")
  tab
}

test "the loading plan lists the cargo, and gives nothing away" {
  tab = open_papers(samples.buried_box)
  expect tab.is_visible("From Aberdeen → Kirkwall → Lerwick")
  expect tab.is_visible("Cargo: 7 containers, 121 tonnes")
  expect tab.texts(css(".cargo-list tr:nth-child(5) td"))
    == ["5", "Lerwick", "short", "20 t", "bay 1, row 2, hold tier 1, aft"]
  expect tab.texts(css(".tile b")) == ["7", "3", "2", "1", "6", "4", "5"]
  expect tab.count(css(".flagged, .extra, .verdict")) == 0
}

test "the answer sheet tells overstows from containers moved just for a lid" {
  tab = open_papers(samples.under_the_hatch)
  tab.click("Answer sheet")
  expect tab.texts(css(".summary td")).chunks(6).map(row => row.join(" | ")) == [
    "Rotterdam | 8, 11, 24, 25 | 2P | none | 15, 16, 17, 18 | 8",
    "Lisbon | 6, 7, 15, 18, 19, 20 | 3 | 21 | none | 2",
    "Genoa | 3, 5, 9, 10, 14, 16, 17, 22, 23 | 1, 2P, 2S, 3 | none | none | 0",
    "Piraeus | 1, 2, 4, 12, 13, 21 | 1, 2P, 2S, 3 | none | none | 0",
  ]
  expect tab.texts(css(".verdict")) == ["The voyage costs 10 extra lifts."]
    and tab.count(css(".extra")) == 10
}

test "the answer sheet follows a long container to its new place" {
  tab = open_papers(samples.odd_pair)
  tab.click("Answer sheet")
  expect tab.texts(css(".extra")) == [
    "Lift No. 8 off: it stands over No. 6.",
    "Move No. 8 to bay 1, row 1, deck tier 1, as its own stack is no longer level.",
    "Lift No. 8 off: it is on lid 1, which must come off for No. 2.",
    "Put No. 8 back, in bay 1, row 1, deck tier 1.",
  ]
}

test "a container that's left ashore is reported, both in the answers and while loading" {
  cargo = stow_of(
    [Bay { rows: 1, hold_tiers: 1, deck_tiers: 2 }],
    [
      (at(:deck, 0, 0, :fore), :disc),
      (at(:deck, 0, 0, :aft), :triangle),
      (at(:deck, 0, 1, :whole), :triangle),
    ],
  )
  var stranding = copy samples.buried_box
  stranding.change_stow(it => it = copy cargo)
  tab = open_papers(stranding)
  for place in ["Answer sheet", "II. The Cargo"] {
    tab.click(place)
    expect tab.is_visible("The voyage costs 1 extra lift.")
    expect tab.is_visible("No. 3 then has no level place, and is left on the quay.")
  }
}

test "the title and the edition are the same on all three printouts" {
  tab = open_papers(samples.buried_box)
  tab.type("Title", "Week 3")
  for place in ["Loading plan", "Answer sheet", "IV. The Model"] {
    tab.click(place)
    printed = tab.texts(css(".handout header, .card-sheet"))
    expect not printed.is_empty()
    expect printed.all(
      it => it.contains("Week 3") and it.contains("Edition {samples.buried_box.edition()}")
    )
  }
}
