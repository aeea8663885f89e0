import test_tabs { open_tab }

with test_tabs

test "Undo brings back a brief that was written earlier, and then typed over" {
  tab = open_tab("/")
  tab.type("A word to the students", "Mind the hatch.")
  tab.click("V. The Papers")
  tab.type("A word to the students", "x")
  tab.click("Undo")
  expect tab.value("A word to the students") == "Mind the hatch."
}
