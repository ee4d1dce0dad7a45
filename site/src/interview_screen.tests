import test_tabs { BrowserTab, css, open_tab }
import ./helpers { choose }

with test_tabs

fn still_possible(tab: BrowserTab) -> List<Text> { tab.texts(css(".lineup li:not(.ruled-out)")) }

test "each answer narrows the line-up, until there's a verdict" {
  tab = open_tab("/")
  expect tab.is_visible("12 of 12 still possible")
  choose(tab, ["Goes to another page"])
  expect still_possible(tab) == ["Set of links", "Page search"]
  expect tab.is_visible("2 of 12 still possible") and tab.count(css(".verdict")) == 0
  choose(tab, ["No text field"])
  expect tab.texts(css(".verdict h2")) == ["Set of links"]
  expect tab.is_visible("This “dropdown” is really")
}

test "the questions can be answered in any order, and an answer can be changed" {
  tab = open_tab("/")
  choose(tab, ["Several", "It has a text field", "Sets a value"])
  expect still_possible(tab) == ["Multi-select combobox"]
  choose(tab, ["One"])
  expect still_possible(tab) == ["Autocomplete field"]
  choose(tab, ["Does something at once"])
  expect still_possible(tab) == ["Command search"] and tab.count(css(".caveat")) == 1
  choose(tab, ["None"])
  expect tab.count(css(".caveat")) == 0
}

test "a field that takes no typing gets a fourth question" {
  tab = open_tab("/")
  choose(tab, ["Sets a value", "One"])
  expect not tab.is_visible("When can its list be seen?")
  choose(tab, ["No text field"])
  expect tab.is_visible("When can its list be seen?")
  expect still_possible(tab) == ["Selection list", "Listbox"]
  choose(tab, ["All the time"])
  expect still_possible(tab) == ["Listbox"]
  choose(tab, ["Once it's opened"])
  expect still_possible(tab) == ["Selection list"]
}

test "the answers and the client's word outlast a reload" {
  tab = open_tab("/")
  tab.type("The client calls it a", "flyout")
  choose(tab, ["Does something at once", "No text field", "None"])
  tab.reload()
  expect tab.is_visible("This “flyout” is really") and still_possible(tab) == ["Menu of commands"]
  expect tab.count(css("input:checked")) == 3
}
