import test_tabs { BrowserTab, css, open_tab, role }
import ../page_helpers { store_lesson }
import ../rules/helpers { at, heightened, one_row, oslo, oslo_then_riga }
import ../rules/ship { Bay }

with test_tabs

fn open_model() -> BrowserTab {
  tab = open_tab("/")
  tab.click("IV. The Model")
  tab
}

test "each container is printed once, with its mark, its weight and its port" {
  tab = open_model()
  expect tab.texts(css(".sheets [data-face=cover]")).sorted()
    == List.filled_by(25, i => "Base of No. {i + 1}").sorted()
  side = ".sheets [data-piece='No. 21'] [data-face=lower]"
  expect tab.texts(css("{side} text")) == ["21", "13 t", "Piraeus"]
  expect tab.count(css("{side} [data-mark=diamond]")) == 1
  expect tab.is_visible("4 holds, 4 lids and 25 containers. A long one folds to 81 × 16 × 17 mm.")
  expect tab.texts(css(".sheets [data-piece='Lid 2S'] [data-face=middle]"))
    == ["← bow · Lid 2S · row 3"]
}

test "the printing advice says how thick the card may be" {
  expect open_model().has_text(css(".margin"), "card no thicker than 0.25 mm")
}

test "nothing is offered for printing while a piece is too large" {
  tab = open_tab("/")
  tab.click("More hold tiers in bay 3")
  tab.click("IV. The Model")
  tab.type("Scale", "1:100")
  expect tab.has_text(role(:alert), "Hold 3 is too large for A4 at 1:100.")
  expect tab.count(css(".card-sheet")) == 0 and tab.count(css(".margin .primary")) == 0
  tab.type("Paper", "A3")
  expect tab.count(css(".sheets [data-piece]")) == 33 and tab.count(css(".margin .primary")) == 1
}

test "the chosen sheet is kept within the sheets that there are" {
  tab = open_model()
  tab.click("Show sheet 7")
  expect tab.has_text(css(".enlarged"), "Sheet 7 of 7 · Scale 1:150")
  tab.type("Paper", "A3")
  count = tab.count(css(".sheets svg"))
  expect count < 7 and tab.has_text(css(".enlarged"), "Sheet {count} of {count}")
}

test "a folded piece shows its fore end and its port side" {
  tab = open_model()
  tab.type("Fold it", "0")
  expect tab.count(css(".folding [data-face]")) == 13
  tab.type("Fold it", "100")
  expect tab.count(css(".folding [data-mark=diamond]")) == 3
  tab.type("Piece", "Hold 1")
  expect tab.texts(css(".folding [data-face]:not([data-face=tab]) text")).sorted()
    == ["1 fore", "row 1", "row 2", "← bow · Hold 1 · port side"]
}

test "a number that could be read upside down has a full stop" {
  tab = open_model()
  expect tab.texts(css(".sheets [data-piece='No. 9'] [data-face=left]")) == ["9."]
}

// The port side is the nearer one, which is lower on the screen.
test "once folded, a hold and its lid both have row 1 on the port side" {
  tab = open_model()
  tab.type("Fold it", "100")
  for (piece, prefix) in [("Hold 1", ""), ("Lid 1", "← bow · Lid 1 · ")] {
    tab.type("Piece", piece)
    rows = [1, 2].map(row => tab.bounding_box(css(".folding text", text: "{prefix}row {row}")))
    expect rows[0].y > rows[1].y
  }
}

test "larger paper is suggested for a hold that fits A3, but not for one that doesn't" {
  tab = open_tab("/")
  for button in ["More rows in bay 3", "More hold tiers in bay 3", "IV. The Model"] {
    tab.click(button)
  }

  tab.type("Scale", "1:100")
  expect tab.texts(role(:alert)) == [
    "Hold 3 is too large for A4 at 1:100. Choose a smaller scale or larger paper. Any ship fits at 1:150.",
  ]
  tab.type("Paper", "A3")
  expect tab.is_visible("Print 10 sheets of card")

  for button in ["II. The Cargo", "No. 8, for Rotterdam", "High cube", "IV. The Model"] {
    tab.click(button)
  }

  for size in ["A4", "A3"] {
    tab.type("Paper", size)
    expect tab.texts(role(:alert)) == [
      "Hold 3 is too large for {size} at 1:100. Choose a smaller scale. Any ship fits at 1:150.",
    ]
  }

  tab.type("Scale", "1:125")
  expect tab.is_visible("Print 6 sheets of card")
}

test "for a hold of any shape, larger paper is suggested just when some paper then prints" {
  set_time_limit(5m)
  (rows, high_cubes) = (each(1..=4), each(List<Int>(), [1]))
  tab = open_model()
  for hold_tiers in 1..=3 {
    bays = [one_row, Bay { rows, hold_tiers, deck_tiers: 1 }]
    shown = heightened(oslo_then_riga(bays, [(at(:hold, 0, 0, :whole), oslo)]), high_cubes)
    store_lesson(tab, shown)
    for ratio in [100, 125] {
      tab.type("Scale", "1:{ratio}")
      var notices = List<Text>()
      for size in Paper.all {
        tab.type("Paper", size.label)
        notices.append(tab.texts(role(:alert)))
      }

      some_paper_prints = notices.size < Paper.all.size
      expect notices.all(it => it.contains("larger paper") == some_paper_prints)
    }
  }
}
