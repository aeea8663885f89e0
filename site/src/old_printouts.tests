// If one of these fails, card and papers that have already been printed no longer match new ones.
import crc
import test_tabs { BrowserTab, css }
import ./card/pieces
import ./page_helpers { choose_file, open_lesson }
import ./rules/samples

with test_tabs

fn open_older(file: [u8], is_stored: Bool) -> BrowserTab {
  tab = open_lesson(samples.empty_ship)
  if is_stored {
    tab.store(:unsent, "lesson", file.utf8() else panic("it isn't text"))
    tab.reload()
  } else {
    choose_file(tab, file)
  }

  tab
}

// Under the Hatch, as the page saved it before cargo could be loaded at the ports of call.
const older_file: [u8] = embed "older_lesson.json"

test "a lesson from before there was later cargo keeps its edition, card and papers" {
  tab = open_older(older_file, each(true, false))
  tab.click("IV. The Model")
  var printed = tab.texts(css(".sheets svg"))
  expect printed[6].contains("Sheet 7 of 7 · Scale 1:150 · A4 · Edition 7296EF")
  for place in ["V. The Papers", "Answer sheet"] {
    tab.click(place)
    printed.append(tab.texts(css(".handout")))
  }

  expect tab.is_visible("The voyage costs 10 extra lifts.")
  expect crc.crc32(0, printed.join("").words().list().join("")) == 3235145149
}

// New over Old, as the page saved it before there were high cubes.
const later_file: [u8] = embed "later_lesson.json"

test "a lesson from before there were high cubes keeps its edition, card and answers" {
  tab = open_older(later_file, each(true, false))
  tab.click("IV. The Model")
  var printed = tab.texts(css(".sheets svg"))
  expect printed[3].contains("Sheet 4 of 4 · Scale 1:150 · A4 · Edition 9A4AFA")
  for piece in pieces.pieces_of(samples.new_over_old.stow) {
    drawn = ".sheets [data-piece='{piece.label()}']"
    printed.push(tab.attribute(css(drawn), "transform") else panic("it has no place"))
    printed.push(tab.attribute(css("{drawn} .cut"), "d") else panic("it has no outline"))
  }

  tab.click("V. The Papers")
  tab.click("Answer sheet")
  printed.append(tab.texts(css(".handout")))
  expect tab.is_visible("The voyage costs 4 extra lifts.")
  expect crc.crc32(0, printed.join("").words().list().join("")) == 1539023208
}
