import test_tabs { css, open_tab, role }
import ./helpers {
  answer_different, answer_same, asked, choose, copied_markdown, fruit_items, open_audit,
  open_example, open_pattern, open_saved, totals,
}
import ./rules/example { example_audit }

with test_tabs

// README.md gives this as its example.
test "a whole audit, from the interview to the downloaded report" {
  tab = open_tab("/")
  choose(tab, ["Sets a value", "No text field", "One", "Once it's opened"])
  expect tab.texts(css(".verdict h2")) == ["Selection list"]
  tab.click("Try the specimen")
  tab.click("The client's labels")
  tab.type("The control's name", "Fruit")
  tab.type("Its items, one to a line", fruit_items)
  tab.click("Compare the client's version")
  while tab.count(css(".finished")) == 0 {
    if asked(tab) == "Escape closes the list without choosing" {
      answer_different(tab, "The list stays open.")
    } else {
      answer_same(tab)
    }
  }

  tab.click("Read the report")
  markdown = copied_markdown(tab)
  expect markdown.contains("**21 checks:** 20 same, 1 different, 0 untested, 0 not answered\n")
  difference = """
    ### 1. Fails: Escape closes the list without choosing (Important)

    1. Start afresh, with “Apple” selected, and put the focus just before “Fruit”.
    2. Press Tab.
    3. Press Enter.
    4. Press Down Arrow.
    5. Press Escape.

    **Expected:** “Apple” is still selected. The list closes. Focus moves to the control.

    **Actual:** The list stays open.
    """
  expect markdown.contains("\n\n{difference}\n\n## Same")
  tab.click("Download")
  expect tab.downloads().map(file => (file.name, file.text())) == [("keyboard-report.md", markdown)]
}

test "the example is a finished report, and leaving it needs no question" {
  tab = open_example()
  expect tab.address() == "/report"
  expect totals(tab) == ["Same 15", "Different 5", "Untested 1", "Not answered 0"]
  expect tab.texts(css(".untested small"))
    == ["Couldn't be reached, because of differences 1 and 4."]
  tab.click("New audit")
  expect tab.address() == "/" and tab.is_visible("12 of 12 still possible")
}

test "a new audit asks before it throws answers away" {
  tab = open_pattern(:links, "/compare")
  answer_same(tab)
  tab.click("New audit")
  tab.click("Keep it")
  expect tab.is_visible("13 of 14 left to answer")
  tab.click("New audit")
  tab.click("Replace it")
  expect tab.is_visible("12 of 12 still possible")
  tab.back()
  expect tab.is_visible("First, which control is it?")
}

test "a new audit doesn't ask if only the interview has been answered" {
  tab = open_tab("/")
  choose(tab, ["Sets a value", "No text field", "One", "Once it's opened"])
  tab.click("New audit")
  expect tab.count(role(:dialog)) == 0 and tab.is_visible("12 of 12 still possible")
}

test "an unknown address isn't found, and links to the interview" {
  tab = open_tab("/nowhere")
  expect tab.title() == "Not found"
  tab.click("Go to the interview")
  expect tab.address() == "/"
}

test "the example asks before it replaces anything that was typed" {
  tab = open_tab("/")
  tab.type("The client calls it a", "picker")
  tab.click("Open an example report")
  expect tab.has_text(role(:dialog), "Replace the audit of this “picker”?")
  tab.press("escape")
  expect tab.address() == "/" and tab.value("The client calls it a") == "picker"
}

test "a damaged save doesn't stop the page from opening" {
  tab = open_saved(`{"answers":{"purpose":"teleports"}}`, "/")
  expect tab.is_visible("12 of 12 still possible")
}

test "every screen fits a small phone, even with a very long label" {
  set_time_limit(120s)
  audit = Audit { ..example_audit(), item_lines: "Standard\n{"Express".repeat(12)}\nNext day" }
  tab = open_audit(audit, "/")
  tab.resize(320, 640)
  for address in [
    "/", "/specimen", "/specimen?tab=labels", "/specimen?tab=html", "/compare", "/report",
  ] {
    tab.visit(address)
    expect not tab.overflows_horizontally(css("html"))
  }
}

test "a printed report has its differences, and no specimen or buttons" {
  tab = open_audit(example_audit(), "/report")
  for target in [css("#specimen"), "Download", "New audit"] { expect tab.is_visible(target) }
  tab.set_printing(true)
  expect tab.texts(css(".finding h3")).size == 5
  for target in [css("#specimen"), "Download", "New audit"] { expect not tab.is_visible(target) }
}

test "random clicks and keys don't break any screen" {
  set_time_limit(120s)
  open_audit(example_audit(), each("/", "/specimen", "/compare", "/report")).run_random_steps(40)
}
