import test_tabs { css, wait }
import ./helpers { focus_of, is_open, open_pattern, shown_items, the_control }

with test_tabs

const items_field = "Its items, one to a line"

test "the specimen and its checks take the client's labels" {
  tab = open_pattern(:action_menu, "/specimen")
  tab.click("The client's labels")
  tab.type("The control's name", "Account")
  tab.paste(items_field, "Profile\n\nLog out\nProfile")
  expect tab.is_visible("The specimen has these 2 items. A repeat only counts once.")
  tab.click("Keyboard checks")
  expect tab.is_visible("“Log out” runs. The menu closes. Focus moves to the button.")
  tab.reload()
  tab.click("Account")
  expect shown_items(tab) == ["Profile", "Log out"]
}

test "one item isn't enough to replace the samples" {
  tab = open_pattern(:listbox, "/specimen?tab=labels")
  tab.type(items_field, "Arial")
  expect shown_items(tab) == ["Baskerville", "Futura", "Garamond", "Optima"]
  expect tab.has_text(css("#items-hint"), "keeps its sample items")
}

test "changing the labels ends a replay of the old ones" {
  tab = open_pattern(:action_menu, "/specimen")
  tab.press_in("Replay: Down Arrow wraps round to the first item", "enter")
  wait(1300ms)
  expect is_open(tab)
  tab.press_in("The client's labels", "enter")
  tab.paste(items_field, "Cut\nCopy")
  wait(5s)
  expect not is_open(tab) and tab.count(css(".trail kbd")) == 0
}

test "a long list scrolls to keep the focused item in sight" {
  tab = open_pattern(:select, "/specimen?tab=labels")
  tab.paste(items_field, List.filled_by(60, i => "Gate {i + 1}").join("\n"))
  tab.focus(css(the_control))
  for (key, label) in [("end", "Gate 60"), ("home", "Gate 1")] {
    tab.press(key)
    wait(100ms)
    (list, item) =
      (tab.bounding_box(css("#specimen-list")), tab.bounding_box(css(".item", text: label)))
    expect focus_of(tab) == label
    expect list.y <= item.y and item.y + item.height <= list.y + list.height
  }
}

test "so does a short list whose labels wrap" {
  tab = open_pattern(:select, "/specimen?tab=labels")
  tab.paste(items_field, List.filled_by(5, i => "Delivery in {i + 1} to 9 working days").join("\n"))
  tab.press_in(css(the_control), "end")
  wait(100ms)
  (list, item) = (tab.bounding_box(css("#specimen-list")), tab.bounding_box(css(".item.has-focus")))
  expect item.y + item.height <= list.y + list.height
}

test "a label that's pasted with an invisible mark or a no-break space is found by typing" {
  tab = open_pattern(:autocomplete, "/specimen?tab=labels")
  tab.paste(items_field, "\u{200e}Paris\nNew\u{a0}York\nNew York\n\u{200b}")
  expect tab.is_visible("The specimen has these 2 items. A repeat only counts once.")
  for (typed, found) in [("p", "Paris"), ("new y", "New York")] {
    tab.type(css(the_control), typed)
    expect shown_items(tab) == [found]
  }
}
