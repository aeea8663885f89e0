import test_tabs { css, open_tab }

with test_tabs

test "the first screen shows a loaded ship" {
  tab = open_tab("/")
  expect tab.count(css(".ship-picture .aboard")) == 25 and tab.count(css(".shut-lid")) == 4
}
