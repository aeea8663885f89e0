import test_tabs { css, open_tab }

with test_tabs

test "a new port is ready to be named, and typing its name is undone as one step" {
  tab = open_tab("/")
  tab.click("Add a port")
  expect tab.is_focused("Name of the star port")
  tab.type("Name of the star port", "Su")
  tab.type("Name of the star port", "Suez")
  expect tab.is_visible("Remove Suez")
  tab.click("Undo")
  expect tab.value("Name of the star port") == "" and tab.is_visible("Remove Port Star")
}

test "removing a port passes its cargo on" {
  tab = open_tab("/")
  tab.click("Remove Rotterdam")
  expect tab.is_visible("The cargo for Rotterdam now goes to Lisbon.")
  expect tab.count(css(".tile [data-mark=triangle]")) == 4 + 6
}

test "the ports can be put in another order" {
  tab = open_tab("/")
  tab.press_in(css(".route li:first-child > button"), "space")
  tab.press("down")
  tab.press("space")
  expect tab.value(css(".route li:first-child input")) == "Lisbon"
}
