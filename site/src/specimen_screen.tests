import test_tabs { BrowserTab, css, open_tab, wait }
import ./helpers {
  chosen_items, focus_of, fruit_items, is_open, open_pattern, shown_items, switch_to, the_control,
}
import ./rules/audit { sample }
import ./rules/catalog { checks_for }
import ./rules/pattern { Pattern }

with test_tabs

test "the checks are listed under the state that they begin in" {
  tab = open_pattern(:links, "/specimen")
  expect tab.is_visible("14 keyboard checks") and tab.count(css(".checks li")) == 14
  expect tab.texts(css(".checks h3")) == [
    "Just before the control",
    "On the button",
    "Just after the control",
    "On the button, with the list open",
    "On “Overview”",
    "On “Pricing”",
    "On “Documentation”",
  ]

  expect tab.texts(css(".checks > :last-child .keycap")) == ["Tab"]
}

test "a check lights up when it's done by hand" {
  tab = open_pattern(:action_menu, "/specimen")
  tab.press_in("Start here", "tab")
  tab.press("space")
  expect tab.texts(css(".lit .keycap")) == ["Space"]
  expect tab.has_text(css(".lit"), "The menu opens. Focus moves to “Rename”.")
  tab.press("z")
  expect tab.count(css(".lit")) == 0
  for _ in 0..3 { tab.press("down") }
  expect tab.texts(css(".lit .key")) == ["Down Arrow ×2"]
}

test "a replay presses the keys one at a time, and leaves the focus on its button" {
  tab = open_pattern(:select, "/specimen")
  tab.press_in("Replay: Enter chooses the item", "enter")
  wait(1300ms)
  expect tab.texts(css(".trail kbd")) == ["Tab", "Enter"] and is_open(tab)
  wait(2s)
  expect tab.texts(css(".trail kbd")) == ["Tab", "Enter", "Down Arrow", "Enter"]
  expect chosen_items(tab, sample(:select).items) == ["Express"] and not is_open(tab)
  expect tab.is_focused("Replay: Enter chooses the item")
}

test "the replay of every check ends in that check's result" {
  set_time_limit(120s)
  pattern = each(Pattern.all)
  tab = open_pattern(pattern, "/specimen")
  for check in checks_for(sample(pattern)) {
    replay = "Replay: {check.title()}"
    tab.press_in(replay, "enter")
    wait(10s)
    expect tab.count(css(".lit [aria-label=\"{replay}\"]")) == 1
  }
}

test "a second replay replaces the first" {
  tab = open_pattern(:select, "/specimen")
  tab.press_in("Replay: Enter chooses the item", "enter")
  wait(2s)
  tab.press_in("Replay: Space opens the list", "enter")
  wait(5s)
  expect tab.texts(css(".trail kbd")) == ["Tab", "Space"]
}

test "coming into the specimen stops a replay, and undoes what it chose" {
  tab = open_pattern(:select, "/specimen")
  tab.press_in("Replay: Down Arrow reopens the list at the chosen item", "enter")
  wait(2500ms)
  expect chosen_items(tab, sample(:select).items) == ["Express"]
  tab.press_in("Start here", "tab")
  wait(5s)
  expect chosen_items(tab, sample(:select).items) == ["Standard"]
  expect focus_of(tab) == "control" and not is_open(tab)
}

test "the HTML that's shown has the live specimen's own roles and states" {
  tab = open_pattern(each(Pattern.all), "/specimen?tab=html")
  tab.press_in("Start here", "tab")
  for key in ["enter", "down", "down"] { tab.press(key) }
  shown = tab.texts(css(".details .html")).join(" ")
  expect shown.contains("item-3")

  // Each tag begins with its id, which the specimen has with a prefix, as it does each reference.
  for tag in shown.split_text(" id=\"").list()[1..] {
    (id, some(rest)) = tag.cut('"') else panic("an id has a closing quote")
    for attribute in rest.cut('>').0.words() {
      (name, some(quoted)) = attribute.cut('=') else continue
      live_value = try tab.attribute(css("#specimen-{id}"), name)
      if name != "href" { expect "\"{live_value.replace("specimen-", "")}\"" == quoted }
    }
  }
}

// These decide what an element is, and what the browser does with it when there's no script.
const deciding_attributes: List<Text> = ["type", "role", "tabindex", "href"]

test "the HTML that's shown leaves out nothing that decides how the live specimen's elements act" {
  tab = open_pattern(each(Pattern.all), "/specimen?tab=html")
  tab.press_in("Start here", "tab")
  for key in ["enter", "down", "down"] { tab.press(key) }
  tags = tab.texts(css(".details .html")).join(" ").split_text(" id=\"").list()[1..]
  expect tags.size >= 6
  for tag in tags {
    (id, some(rest)) = tag.cut('"') else panic("an id has a closing quote")
    expect deciding_attributes.filter(name => rest.cut('>').0.contains(" {name}="))
      == deciding_attributes.filter(name => tab.attribute(css("#specimen-{id}"), name) is not none)
  }
}

test "the readout says what has the focus, and its state" {
  tab = open_pattern(:checkbox_menu, "/specimen")
  tab.press_in("Start here", "tab")
  expect tab.texts(css(".speech")) == ["View, menu button, collapsed"]
  for key in ["enter", "down", "space"] { tab.press(key) }
  expect tab.texts(css(".speech")) == ["Grid lines, checkbox menu item, checked, 2 of 4"]

  switch_to(tab, :autocomplete)
  tab.type(css(the_control), "l")
  tab.press("up")
  expect tab.texts(css(".speech")) == ["Lima, 2 of 2"]
}

fn start_in_fruit(pattern: Pattern) -> BrowserTab {
  tab = open_tab("/specimen")
  switch_to(tab, pattern, name: "Fruit", item_lines: fruit_items)
  tab.focus("Start here")
  tab
}

test "the readout follows a selection list from Alt+Down Arrow to a choice" {
  tab = start_in_fruit(:select)
  for (key, spoken) in [
    ("tab", "Fruit, combo box, Apple, collapsed"),
    ("alt+down", "Apple, selected, 1 of 4"),
    ("down", "Banana, not selected, 2 of 4"),
    ("enter", "Fruit, combo box, Banana, collapsed"),
  ] {
    tab.press(key)
    expect tab.texts(css(".speech")) == [spoken]
  }
}

test "Home goes back from a suggestion to its field, and leaves the list open" {
  tab = start_in_fruit(:autocomplete)
  for key in ["tab", "b", "down", "down"] { tab.press(key) }
  expect tab.texts(css(".speech")) == ["blueberry, 2 of 2"]
  tab.press("home")
  expect tab.texts(css(".speech")) == ["Fruit, editable combo box, b, expanded"]
  expect shown_items(tab) == ["Banana", "blueberry"]
}

test "the readout shows only the last eight keys" {
  tab = start_in_fruit(:listbox)
  for key in ["tab", "end", "home", "down", "down", "down", "up", "up", "up", "c"] {
    tab.press(key)
  }

  expect tab.texts(css(".trail kbd"))
    == ["Home"] + List<Text>.filled(3, "Down Arrow") + List<Text>.filled(3, "Up Arrow") + ["c"]
  expect tab.texts(css(".speech")) == ["Cherry, selected, 3 of 4"]
}
