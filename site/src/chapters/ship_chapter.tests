import test_tabs { css, open_tab }
import ../page_helpers { open_lesson }
import ../rules/helpers { at, baltic, low_deck, oslo, riga, stack }

with test_tabs

test "bays can be added, split and removed" {
  tab = open_tab("/")
  tab.click("Add a bay")
  expect tab.is_disabled("Add a bay")
  tab.type("Lids of bay 4", "Two lids, 1 + 2")
  tab.click("Remove bay 1")
  expect tab.texts(css(".lid")) == ["Lid 1P", "Lid 1S", "Lid 2", "Lid 3P", "Lid 3S"]
  expect tab.count(css(".shut-lid")) == 5 and tab.count(css(".tile")) == 17
}

test "shrinking a bay says what it cost, and can be undone and redone" {
  tab = open_tab("/")
  tab.click("Fewer rows in bay 2")
  expect tab.is_visible("That took 3 containers off the ship. You can undo it.")
  expect tab.value("Lids of bay 2") == "1" and tab.count(css(".tile")) == 22
  tab.click("Undo")
  expect tab.value("Lids of bay 2") == "2" and tab.count(css(".tile")) == 25
  tab.click("Redo")
  tab.reload()
  expect tab.count(css(".tile")) == 22
}

test "the plan shows each stack from the top down" {
  tab = open_tab("/")
  expect tab.texts(css("[aria-label='Bay 2'] .in-deck b")) == ["15", "16", "18", "17", "19"]
  expect tab.texts(css("[aria-label='Bay 2'] .in-hold b")) == ["11", "9", "10", "12", "14", "13"]
}

test "both figures draw a long container across the two short ones under it" {
  tab = open_tab("/")
  for figure in [".aboard", ".tile b"] {
    drawn = [1, 2, 3].map(number => tab.bounding_box(css(figure, text: "{number}")))
    middles = drawn.map(it => it.x + it.width / 2.0)
    expect middles[0] < middles[2] < middles[1]
    expect drawn[2].y < drawn[0].y and drawn[0].y == drawn[1].y
  }
}

test "losing a row counts its later cargo too" {
  shown =
    baltic([low_deck], [(at(:hold, 1, 0, :whole), riga)], [(oslo, stack(:deck, 1, :aft), riga)])
  tab = open_lesson(shown)
  tab.click("Fewer rows in bay 1")
  expect tab.is_visible("That took 2 containers off the ship. You can undo it.")
}
