import test_tabs { css, open_tab, role }
import ./helpers { answer_same, open_audit, open_example, open_pattern, open_saved, totals }
import ./rules/example { example_audit }

with test_tabs

test "the example is a finished report, and leaving it needs no question" {
  tab = open_example()
  expect tab.address() == "/report"
  expect totals(tab) == ["Same 15", "Different 5", "Untested 1", "Not answered 0"]
  expect tab.texts(css(".untested small"))
    == ["Couldn't be reached, because of differences 1 and 4."]
  tab.click("New audit")
  expect tab.address() == "/" and tab.is_visible("12 of 12 still possible")
}

test "a new audit asks before it throws answers away" {
  tab = open_pattern(:links, "/compare")
  answer_same(tab)
  tab.click("New audit")
  tab.click("Keep it")
  expect tab.is_visible("13 of 14 left to answer")
  tab.click("New audit")
  tab.click("Replace it")
  expect tab.is_visible("12 of 12 still possible")
  tab.back()
  expect tab.is_visible("First, which control is it?")
}

test "the example asks before it replaces anything that was typed" {
  tab = open_tab("/")
  tab.type("The client calls it a", "picker")
  tab.click("Open an example report")
  expect tab.has_text(role(:dialog), "Replace the audit of this “picker”?")
  tab.press("escape")
  expect tab.address() == "/" and tab.value("The client calls it a") == "picker"
}

test "a damaged save doesn't stop the page from opening" {
  tab = open_saved(`{"answers":{"purpose":"teleports"}}`, "/")
  expect tab.is_visible("12 of 12 still possible")
}

test "every screen fits a small phone, even with a very long label" {
  set_time_limit(120s)
  audit = Audit { ..example_audit(), item_lines: "Standard\n{"Express".repeat(12)}\nNext day" }
  tab = open_audit(audit, "/")
  tab.resize(320, 640)
  for address in [
    "/", "/specimen", "/specimen?tab=labels", "/specimen?tab=html", "/compare", "/report",
  ] {
    tab.visit(address)
    expect not tab.overflows_horizontally(css("html"))
  }
}

test "a printed report has its differences, and no specimen or buttons" {
  tab = open_audit(example_audit(), "/report")
  for target in [css("#specimen"), "Download", "New audit"] { expect tab.is_visible(target) }
  tab.set_printing(true)
  expect tab.texts(css(".finding h3")).size == 5
  for target in [css("#specimen"), "Download", "New audit"] { expect not tab.is_visible(target) }
}

test "random clicks and keys don't break any screen" {
  set_time_limit(120s)
  open_audit(example_audit(), each("/", "/specimen", "/compare", "/report")).run_random_steps(40)
}
