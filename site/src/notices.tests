import test_tabs { BrowserTab, css, open_tab, role }
import ./helpers { copied_markdown, totals }

with test_tabs

const imaginary = "This began as the example, so its answers may be imaginary."

fn open_example() -> BrowserTab {
  tab = open_tab("/")
  tab.click("Open an example report")
  tab
}

// Whether the page has the sentence, as every screen must if any does.
fn every_screen_says(tab: BrowserTab, sentence: Str) -> Bool {
  var seen = List<Bool>()
  for screen in ["Interview", "Specimen", "Compare", "Report"] {
    tab.click(screen)
    seen.push(tab.is_visible(sentence))
  }

  expect seen.all(is_there => is_there == seen[0])
  seen[0]
}

fn open_example_with_clients_labels() -> BrowserTab {
  tab = open_example()
  tab.visit("/specimen?tab=labels")
  tab.type("The control's name", "Country")
  tab.type("Its items, one to a line", "France\nGermany\nItaly\nSpain")
  tab.type("Where to find it", "Sign-up form")
  tab.reload()
  tab
}

test "the example says what it is on every screen and in the Markdown" {
  tab = open_example()
  expect every_screen_says(tab, imaginary) and copied_markdown(tab).contains(imaginary)
  expect totals(tab) == ["Same 15", "Different 5", "Untested 1", "Not answered 0"]
}

test "it still says so with the client's labels, after a reload" {
  tab = open_example_with_clients_labels()
  expect every_screen_says(tab, imaginary) and copied_markdown(tab).contains(imaginary)
  expect totals(tab) == ["Same 13", "Different 5", "Untested 1", "Not answered 2"]
}

test "“Clear the answers” asks first, and keeps the interview and the labels" {
  tab = open_example_with_clients_labels()
  tab.click("Report")
  before = tab.stored(:local, "audit")
  tab.click("Clear the answers")
  expect tab.has_text(role(:dialog), "Clear every answer?")
  tab.click("Keep them")
  expect tab.stored(:local, "audit") == before and tab.is_visible(imaginary)

  tab.click("Clear the answers")
  tab.click("Clear them")
  for _ in 0..2 {
    expect not every_screen_says(tab, imaginary) and not copied_markdown(tab).contains(imaginary)
    expect tab.texts(css("h1")) == ["Country"] and tab.is_visible("Where: Sign-up form")
    expect tab.has_text(css(".identity"), "is really: Selection list.")
    expect tab.has_text(css("tbody"), "Typing “i” jumps to a matching item")
    expect totals(tab) == ["Same 0", "Different 0", "Untested 0", "Not answered 21"]
    tab.reload()
  }
}
