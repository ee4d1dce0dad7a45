// Whole audits with a harmless difference, as they're read on the screen and in the Markdown.
import test_tabs { BrowserTab, css, open_tab }
import ./helpers { copied_markdown, totals }

with test_tabs

// The build before anything could be accepted wrote both of these.
const older_example: Str = embed "rules/golden/older_example.json"
const example_report: Str = embed "rules/golden/example_report.md"

fn open_example(is_older_save: Bool = false) -> BrowserTab {
  tab = open_tab("/")
  if is_older_save {
    tab.store(:local, "audit", older_example)
    tab.visit("/report")
  } else {
    tab.click("Open an example report")
  }

  tab
}

fn expect_no_word_of_it(tab: BrowserTab) {
  for text in [tab.screen(), copied_markdown(tab)] {
    expect not text.lower_ascii().contains("accept")
  }
}

test "the example and an older save of it have nothing accepted, and are reported as before" {
  tab = open_example(is_older_save: each(false, true))
  expect totals(tab) == ["Same 15", "Different 5", "Untested 1", "Not answered 0"]
  expect copied_markdown(tab) == example_report
  expect_no_word_of_it(tab)
  tab.click("New audit")
  expect tab.is_visible("12 of 12 still possible")
}
