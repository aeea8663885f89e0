// Short ways to give the page a lesson, for the page tests. rules/helpers.tests has the lessons.
import json
import test_tabs { BrowserTab, css, open_tab }
import ./rules/lesson { Lesson }

// The page hears of it at once, as if another tab had saved it.
pub fn store_lesson(tab: BrowserTab, shown: Lesson) {
  tab.store(:unsent, "lesson", json.encode(shown))
}

// A new tab, with this lesson stored in its browser.
pub fn open_lesson(shown: Lesson, chapter: Str = "I. The Ship") -> BrowserTab {
  tab = open_tab("/")
  store_lesson(tab, shown)
  tab.click(chapter)
  tab
}

// Chooses a file with these contents by "Open…".
pub fn choose_file(tab: BrowserTab, contents: [u8]) {
  tab.add_file("lesson.json", "application/json", contents)
  tab.type(css("input[type=file]"), "lesson.json")
}

// Saves a copy of the tab's lesson, and opens that in another browser.
pub fn open_copy_elsewhere(tab: BrowserTab) -> BrowserTab {
  tab.click("Save a copy")
  college = open_tab("/", browser: "college")
  choose_file(college, tab.downloads()[0].body)
  college
}

pub fn choose_sample(tab: BrowserTab, title: Str) {
  tab.click("Lessons")
  tab.click(css("[role=menuitem]", text: title))
}
