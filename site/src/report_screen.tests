import test_tabs { BrowserTab, css, wait }
import ./helpers { answer_different, answer_same, asked, is_open, open_pattern, totals }
import ./rules/audit { sample }
import ./rules/catalog { checks_for }
import ./rules/pattern { Pattern }
import ./sequences { expect_reproducible }

with test_tabs

// A menu where Space and Escape are wrong, and Down Arrow doesn't move off the first item.
fn report_on_faulty_menu() -> BrowserTab {
  tab = open_pattern(:action_menu, "/compare")
  while tab.count(css(".finished")) == 0 {
    match asked(tab) {
      "Enter opens the list at its first item" => answer_different(tab, "Nothing happens.")
      "Space opens the list at its first item" =>
        answer_different(tab, "It does all that, but the page scrolls too.")
      "Down Arrow moves to the next item" =>
        answer_different(tab, "The menu closes.", note: "It's a <div>.")
      else => answer_same(tab)
    }
  }

  tab.click("Read the report")
  tab
}

test "the report counts the checks, and lists the differences with the most serious first" {
  tab = report_on_faulty_menu()
  expect totals(tab) == ["Same 13", "Different 3", "Untested 4", "Not answered 0"]
  expect tab.texts(css(".finding h3")) == [
    "1 Fails: Enter opens the list at its first item",
    "2 Fails: Down Arrow moves to the next item",
    "3 Fails: Space opens the list at its first item",
  ]

  expect tab.texts(css(".finding .badge")) == ["Essential", "Essential", "Important"]
  expect tab.texts(css(".actual"))
    == ["Nothing happens.", "The menu closes.", "It does all that, but the page scrolls too."]
  expect tab.texts(css("#difference-2 .note")) == ["It's a <div>."]
  expect tab.texts(css("#difference-2 kbd")) == ["Tab", "Space", "Down Arrow"]
  expect tab.texts(css("#difference-1 .consequences")) == ["Down Arrow does work here."]
  expect tab.count(css(".alert")) == 0
}

test "the checks that couldn't be reached are listed as untested, with their cause" {
  tab = report_on_faulty_menu()
  expect tab.texts(css(".untested li"))
    == [
      "Up Arrow moves to the previous item",
      "Down Arrow goes on through to the last item",
      "Enter runs the command",
      "Space runs the command",
    ].map(title => "{title}. Couldn't be reached, because of difference 2.")

  lines = tab.texts(css("tbody tr"))
  expect lines.size == 20 and lines[0] == "Tab moves to the control Essential Same"
  expect lines.has("Space runs the command Optional Untested")
}

test "each difference's steps give its expected result in the specimen, by hand or by replay" {
  tab = report_on_faulty_menu()
  wait(3s)
  expect tab.count(css(".trail kbd")) == 0
  for number in 1..=3 {
    expect_reproducible(tab, "#difference-{number}", sample(:action_menu).items)
  }

  tab.press_in("Replay difference 2 in the specimen", "enter")
  wait(3s)
  expect is_open(tab) and tab.texts(css(".item.has-focus")) == ["Duplicate"]
}

test "the report is copied and downloaded as the same Markdown" {
  tab = report_on_faulty_menu()
  tab.click("Copy as Markdown")
  tab.click("Download")
  markdown = try tab.copied()
  expect markdown.contains("13 same, 3 different, 4 untested, 0 not answered")
  expect markdown.contains("The steps name sample items")
  expect tab.downloads().map(file => file.text()) == [markdown]
}

test "a report only says that there are no differences once every check is answered" {
  tab = open_pattern(:listbox, "/report")
  expect totals(tab) == ["Same 0", "Different 0", "Untested 0", "Not answered 11"]
  expect tab.has_text(css(".alert"), "isn't finished, with 11 checks still to answer")
  tab.click("Go on comparing")
  for _ in 0..11 { answer_same(tab) }
  tab.click("Read the report")
  expect tab.texts(css(".alert"))
    == ["There are none. The client's version did the same as the specimen on all 11 checks."]
  expect tab.count(css(".untested")) == 0
}

test "the table has every check of every pattern" {
  pattern = each(Pattern.all)
  tab = open_pattern(pattern, "/report")
  expect tab.texts(css("tbody tr > :first-child"))
    == checks_for(sample(pattern)).map(check => check.title())
}

test "the report says what the control is, and where to find it" {
  tab = open_pattern(:links, "/specimen?tab=labels")
  tab.type("The control's name", "Shop")
  tab.type("Where to find it", "The top bar")
  tab.click("Report")
  expect tab.texts(css("h1")) == ["Shop"] and tab.is_visible("Where: The top bar")
  expect tab.has_text(css(".identity"), "This “dropdown” is really: Set of links. Its items go to")
}
