import test_tabs { css, open_tab }

with test_tabs

test "the first screen shows a loaded ship" {
  tab = open_tab("/")
  expect tab.count(css(".ship-picture .aboard")) == 25 and tab.count(css(".shut-lid")) == 4
}

test "Undo can't erase what another tab has done" {
  (first, second) = (open_tab("/"), open_tab("/"))
  first.click("Add a bay")
  expect first.is_enabled("Undo")
  second.click("Remove bay 1")
  expect first.count(css(".tile")) == 17 and first.count(css(".bay")) == 3
  expect first.is_disabled("Undo")
}

test "work goes on when the browser's storage is full" {
  tab = open_tab("/")
  tab.set_storage_full(true)
  tab.click("Add a bay")
  expect tab.count(css(".bay")) == 4
}
