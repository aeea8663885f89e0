import test_tabs { BrowserTab, css, open_tab }
import ../page_helpers { choose_sample, open_copy_elsewhere }

with test_tabs

fn first_sheet(tab: BrowserTab) -> Text {
  tab.click("IV. The Model")
  tab.texts(css(".sheets svg"))[0]
}

test "the paper and the scale stay with the browser, and are no part of a lesson" {
  tab = open_tab("/")
  tab.click("IV. The Model")
  tab.type("Paper", "A3")
  tab.type("Scale", "1:125")
  expect tab.is_disabled("Undo")
  choose_sample(tab, "The Odd Pair")
  tab.reload()
  expect first_sheet(tab).contains("Sheet 1 of 2 · Scale 1:125 · A3 · Edition 0BF9E2")
  expect first_sheet(open_copy_elsewhere(tab))
    .contains("Sheet 1 of 4 · Scale 1:150 · A4 · Edition 0BF9E2")
}
