// Replacing the lesson. files.tests has Save a copy and Open.
import test_tabs { BrowserTab, css, open_tab }
import ./page_helpers { choose_file, choose_sample }

with test_tabs

test "a sample replaces another at once, but asks before it replaces new work" {
  tab = open_tab("/")
  choose_sample(tab, "The Buried Box")
  expect tab.count(css(".aboard")) == 7
  tab.type("Title", "Week 3")
  for (answer, title) in [("Cancel", "Week 3"), ("Replace", "An Empty Ship")] {
    choose_sample(tab, "An Empty Ship")
    tab.click(answer)
    expect tab.value("Title") == title
  }

  tab.click("Undo")
  expect tab.value("Title") == "Week 3"
}

// Her lesson, "Mine", is about to be replaced.
fn ask_to_replace() -> BrowserTab {
  tab = open_tab("/")
  tab.type("Title", "Mine")
  choose_sample(tab, "An Empty Ship")
  tab
}

test "the Replace question gives all three limits of Undo" {
  expect ask_to_replace().is_visible(
    "Check that you’ve saved a copy. Undo can’t bring it back once you leave this page, "
      + "change the lesson in another tab, or make 200 more changes."
  )
}

// What she might do after replacing a lesson, and the words that would warn her of it.
table Sequel          | warning: Str {
  reload              | "leave this page"
  change_in_other_tab | "in another tab"
  print_in_other_tab  | "print"
  make_199_changes    | "199 more changes"
  make_200_changes    | "200 more changes"
}

fn make_changes(tab: BrowserTab, count: Int) {
  for i in 0..count {
    tab.click("{if i % 2 == 0 { "More" } else { "Fewer" }} rows in bay 1")
  }
}

test "Undo brings back a replaced lesson, unless she does what the question warned of" {
  set_time_limit(5m)
  sequel = Sequel.all[each(0..5)]
  tab = ask_to_replace()
  was_warned = tab.has_text(css("dialog"), sequel.warning)
  tab.click("Replace")
  match sequel {
    :reload => tab.reload()
    :change_in_other_tab => open_tab("/").click("Add a bay")
    :print_in_other_tab => {
      other = open_tab("/")
      other.click("V. The Papers")
      other.type("Paper", "A3")
      other.click("Print the loading plan")
    }
    :make_199_changes => make_changes(tab, 199)
    :make_200_changes => make_changes(tab, 200)
  }

  for _ in 0..200 {
    if tab.is_disabled("Undo") or tab.value("Title") == "Mine" { break }
    tab.click("Undo")
  }

  expect (tab.value("Title") == "Mine") == not was_warned
  if was_warned { expect tab.is_disabled("Undo") }
}

// A page isn't told when its download is cancelled or blocked.
test "pressing Save a copy doesn't let a lesson be replaced unasked" {
  tab = open_tab("/")
  tab.type("Title", "Week 3")
  tab.click("Save a copy")
  choose_sample(tab, "An Empty Ship")
  expect tab.is_visible("Replace “Week 3”?")
}

type Errand = save | reload | edit_and_undo | decline_sample | decline_file

test "whatever else she does, her own lesson stays until she agrees to replace it" {
  set_time_limit(2m)
  tab = open_tab("/")
  tab.type("Title", "Week 3")
  first = Errand.all[each(0..5)]
  for errand in Errand.all.flat_map(next => [first, next]) {
    match errand {
      :save => tab.click("Save a copy")
      :reload => tab.reload()
      :edit_and_undo => for button in ["Add a bay", "Undo"] { tab.click(button) }
      :decline_sample => choose_sample(tab, "An Empty Ship")
      :decline_file => choose_file(tab, json.encode(samples.odd_pair))
    }

    if tab.is_visible("Cancel") { tab.click("Cancel") }
    expect tab.value("Title") == "Week 3"
  }
}
