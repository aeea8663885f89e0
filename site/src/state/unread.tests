import random
import test_tabs { BrowserTab, TabStorageArea, css, open_tab, role, wait }
import ../rules/helpers { low_deck, oslo_then_riga, tilting_cargo }
import ../rules/samples

with test_tabs

test "a lesson that can't be read from storage is reported" {
  tab = open_tab("/")
  tab.store(each(TabStorageArea.unsent, TabStorageArea.local), "lesson", "[]")
  tab.reload()
  expect tab.has_text(role(:alert), "couldn’t be read") and tab.count(css(".aboard")) == 25
}

test "a lesson that can't be read can be downloaded, until she discards it" {
  hers = oslo_then_riga([low_deck], tilting_cargo)
  text = json.encode(hers).replace(json.encode(hers.stow.home_cargo[0]) + ",", "")
  tab = open_tab("/")
  tab.store(each(TabStorageArea.unsent, TabStorageArea.local), "lesson", text)
  tab.reload()
  tab.type("Title", "Week 4")
  tab.click("Undo")
  tab.reload()
  expect tab.has_text(css(".masthead"), "couldn’t be read")
  tab.click("Download its text")
  expect tab.downloads()[0].body == text.bytes
  tab.click("Discard it…")
  tab.click("Discard")
  expect not tab.has_text(css(".masthead"), "couldn’t be read")
  tab.reload()
  expect not tab.has_text(css(".masthead"), "couldn’t be read")
}

const damaged: List<Text> = [
  "",
  "null",
  "\{\"title\":\"Tromsø ⚓\",\r\n\t\"brief",
  "\u{feff} [] \n",
]

type Event =
  | damage
  | damage_earlier
  | change
  | change_while_full
  | undo
  | reload
  | decline
  | discard

fn press(tab: BrowserTab, notice: Int, label: Str) {
  tab.click(css(".unread > :nth-child({notice + 1}) button", text: label))
}

// The text that each notice gives, from the top.
fn download_all(tab: BrowserTab) -> List<Text> {
  before = tab.downloads().size
  for notice in 0..tab.count(css(".unread > *")) { press(tab, notice, "Download its text") }

  // A browser starts only so many downloads a second.
  wait(2s)
  tab.downloads()[before..].map(file => Text(file.body.utf8() else panic("it isn't text")))
}

test "in every tab, just those unread texts are offered that she hasn't discarded" {
  set_time_limit(2m)
  var rng = random.new(each(0..12)), kept = Set<Text>()
  tabs = [open_tab("/"), open_tab("/")]
  for step in 0..20 {
    tab = tabs[rng.below(2)]
    offered = download_all(tab)
    expect offered.sorted() == damaged.filter(text => kept.has(text)).sorted()
    event = Event.all[rng.below(Event.all.size)]
    match event {
      :damage | :damage_earlier => {
        area = if event == :damage { TabStorageArea.unsent } else { TabStorageArea.local }

        // No page could stop the test itself from overwriting a text.
        if tab.stored(area, "lesson") is some(there) and kept.has(there) { continue }
        text = damaged[rng.below(damaged.size)]
        tab.store(area, "lesson", text)
        kept.add(text)
      }
      :change | :change_while_full => {
        tab.set_storage_full(event == :change_while_full)
        tab.type("Title", "Week {step}")
        tab.set_storage_full(false)
      }
      :undo => if tab.is_enabled("Undo") { tab.click("Undo") }
      :reload => tab.reload()
      :decline | :discard => {
        if offered.is_empty() { continue }
        (notice, title) = (rng.below(offered.size), tab.value("Title"))
        press(tab, notice, "Discard it…")
        tab.click(if event == :discard { "Discard" } else { "Cancel" })
        if event == :discard { _ = kept.swap_remove(offered[notice]) }
        expect tab.value("Title") == title
      }
    }
  }
}

test "discarding a text leaves the lesson on the desk, whether or not that could be saved" {
  tab = open_tab("/")
  tab.store(:local, "lesson", json.encode(samples.odd_pair))
  tab.store(:unsent, "lesson", "[]")
  tab.set_storage_full(each(false, true))
  title = each("Under the Hatch", "Week 4")
  tab.type("Title", title)
  tab.click("Discard it…")
  tab.click("Discard")
  expect tab.value("Title") == title and tab.count(css(".unread")) == 0
}

test "a tab that slept through the damage offers the text once it has saved over it" {
  tab = open_tab("/")
  tab.hide()
  tab.store(:unsent, "lesson", "[]", is_heard: false)
  tab.show()
  tab.type("Title", "Week 4")
  expect download_all(tab) == ["[]"]
}
