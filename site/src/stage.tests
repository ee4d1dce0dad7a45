import test_tabs { BrowserTab, css, open_tab, wait }
import ./helpers {
  chosen_items, focus_of, is_open, open_audit, open_pattern, shown_items, switch_to, the_control,
  use_chromium,
}
import ./rules/audit { sample }
import ./rules/example { example_audit }
import ./rules/pattern { Pattern }

with test_tabs

fn press_all(tab: BrowserTab, keys: [Str]) {
  for key in keys { tab.press(key) }
}

fn is_inside(tab: BrowserTab) -> Bool { focus_of(tab) is not "before" | "after" | "elsewhere" }

// Presses a key until the focus is out of the control, and says where it went.
fn leave_by(tab: BrowserTab, key: Str) -> Text {
  for _ in 0..6 {
    if is_inside(tab) { tab.press(key) }
  }

  focus_of(tab)
}

test "in Chromium, every specimen is entered and left in both directions, even from an open list" {
  set_time_limit(300s)
  tab = open_tab("/specimen")
  use_chromium(tab)
  for pattern in Pattern.all {
    switch_to(tab, pattern)
    enter_and_leave(tab)
  }
}

fn enter_and_leave(tab: BrowserTab) {
  tab.press_in("Start here", "tab")
  expect is_inside(tab)
  press_all(tab, ["enter", "down"])
  expect leave_by(tab, "tab") == "after" and not is_open(tab)
  tab.press("shift+tab")
  expect is_inside(tab)
  press_all(tab, ["enter", "down"])
  expect leave_by(tab, "shift+tab") == "before" and not is_open(tab)
  tab.press("shift+tab")
  expect focus_of(tab) == "elsewhere"
  tab.press("tab")
  expect focus_of(tab) == "before"
  tab.press_in("Back to start", "tab")
  expect focus_of(tab) == "elsewhere"
}

const any_key: List<Text> = [
  "tab", "shift+tab", "enter", "space", "escape", "up", "down", "home", "end", "l", "z",
  "backspace", "left",
]

type KeyChoice = Int where 0 <= it < 13

type Move = key(KeyChoice) | click_control | click_item(u8) | replay(u8)

fn make(tab: BrowserTab, move: Move) {
  match move {
    :key(key) => tab.press(any_key[key])
    :click_control => tab.fire_event(css(the_control), "click")
    :click_item(choice) => if shown_items(tab).get(Int(choice) % 4) is some(label) {
      tab.fire_event(css("#specimen .item", text: label), "click")
    }
    // The person comes back in while the page is still pressing keys, or after it has finished.
    :replay(choice) => {
      tab.press_in(css(".checks > :last-child li:last-child button"), "enter")
      wait(500ms * (Int(choice) % 8))
      if choice % 2 == 0 {
        tab.press_in("Start here", "tab")
      } else {
        tab.press_in("Back to start", "shift+tab")
      }

      expect is_inside(tab)
    }
  }
}

// Where the specimen draws its focus, in the words of `focus_of`.
fn drawn_focus(tab: BrowserTab) -> List<Text> {
  if tab.count(css("#specimen-before.has-focus")) == 1 { return ["before"] }
  if tab.count(css("#specimen-after.has-focus")) == 1 { return ["after"] }
  if tab.count(css("{the_control}.has-focus")) == 1 { return ["control"] }
  tab.texts(css("#specimen .item.has-focus"))
}

test "no keys, clicks or replays can trap the focus, or part it from the specimen's" (
  pattern: Pattern,
  steps: List<(KeyChoice, Move)>,
  goes_forward: Bool,
) {
  set_time_limit(120s)
  tab = open_pattern(pattern, "/specimen")
  tab.press_in("Start here", "tab")

  // At least every other move is a key.
  moves = steps.flat_map(((key, move)) => [Move.key(key), move])
  for move in moves[..min(moves.size, 12)] {
    make(tab, move)
    expect drawn_focus(tab) == [focus_of(tab)]
    if not is_inside(tab) {
      tab.press(if focus_of(tab) == "before" { "tab" } else { "shift+tab" })
    }

    expect is_inside(tab)
  }

  (key, side) = if goes_forward { ("tab", "after") } else { ("shift+tab", "before") }
  expect leave_by(tab, key) == side and not is_open(tab)
}

test "after each key, on the control or in its list, the focus is where it's drawn and can leave" {
  set_time_limit(120s)
  tab = open_pattern(each(Pattern.all), "/specimen?tab=labels")
  for is_in_list in [false, true] {
    for i, key in any_key {
      tab.press_in("Start here", "enter")
      tab.press("tab")
      if is_in_list { press_all(tab, ["enter", "down"]) }
      if is_in_list and focus_of(tab) == "control" { tab.press("tab") }
      expect not is_in_list or shown_items(tab).has(focus_of(tab))
      tab.press(key)
      expect drawn_focus(tab) == [focus_of(tab)]
      (way_out, side) = if i % 2 == 0 { ("tab", "after") } else { ("shift+tab", "before") }
      if is_inside(tab) { expect leave_by(tab, way_out) == side }
    }
  }
}

test "Tab alone gets to the specimen and past it, on every screen that has one" {
  set_time_limit(120s)
  tab = open_audit(example_audit(), each("/specimen", "/compare", "/report"))
  for (key, way) in [("tab", "before control after"), ("shift+tab", "after control before")] {
    tab.reload()
    var visited = List<Text>()
    for _ in 0..60 {
      tab.press(key)
      if focus_of(tab) != "elsewhere" {
        visited.push(focus_of(tab))
      } else if not visited.is_empty() {
        break
      }
    }

    expect visited.join(" ") == way and focus_of(tab) == "elsewhere"
  }
}

// Whether the item that has the focus ring, if one has, is all inside its list.
fn is_in_sight_in_list(tab: BrowserTab) -> Bool {
  if tab.count(css(".item.has-focus")) == 0 { return true }
  (list, item) =
    (tab.bounding_box(css("#specimen .items")), tab.bounding_box(css(".item.has-focus")))
  list.y <= item.y + 1.0 and item.y + item.height <= list.y + list.height + 1.0
}

// The same, between the page's header and the bottom of the window.
fn is_in_sight_in_window(tab: BrowserTab, height: Int) -> Bool {
  if tab.count(css(".item.has-focus")) == 0 { return true }
  (header, item) =
    (tab.bounding_box(css(".shell > header")), tab.bounding_box(css(".item.has-focus")))
  max(0.0, header.y + header.height) <= item.y + 1.0 and item.y + item.height <= F64(height) + 1.0
}

const long_labels = "A long label that has to wrap\nBy now it's taken four lines\nCan this one be seen as well?\nDown here it's out of sight\nEven further down than that"
const many_labels = "A\nB\nC\nD\nF\nG\nH\nI\nJ\nE"

test "the focused item is in sight after every key, in any list and in a low window" {
  set_time_limit(300s)
  (item_lines, height) = each((long_labels, 800), (many_labels, 800), (many_labels, 480))
  tab = open_tab("/specimen")
  tab.resize(1280, height)
  for pattern in Pattern.all {
    switch_to(tab, pattern, item_lines: item_lines)
    tab.press_in("Start here", "tab")
    keys: List<Text> = match pattern.family {
      :disclosure => ["enter"] + List<Text>.filled(5, "tab") + List<Text>.filled(4, "shift+tab")
      :combobox => ["up", "down", "e", "down", "enter", "down"]
      else => ["end", "up", "home", "e", "home", "end"]
    }

    for key in keys {
      tab.press(key)
      wait(50ms)
      expect is_in_sight_in_list(tab) and is_in_sight_in_window(tab, height)
    }
  }
}

test "a replay keeps the focused item in sight in its list, and doesn't scroll the page" {
  set_time_limit(300s)
  item_lines = each(long_labels, many_labels)
  tab = open_tab("/specimen")
  for pattern in Pattern.all {
    switch_to(tab, pattern, item_lines: item_lines)
    tab.press_in(css("button[aria-label$='goes on through to the last item']"), "enter")
    heading = tab.bounding_box(css("h1"))
    wait(4s)
    expect tab.count(css(".item.has-focus")) == 1 and is_in_sight_in_list(tab)
    expect tab.bounding_box(css("h1")) == heading
  }
}

test "a menu works by pointer, and the keys carry on from there" {
  tab = open_pattern(:action_menu, "/specimen")
  tab.click("Actions")
  expect is_open(tab) and focus_of(tab) == "Rename"
  tab.press("up")
  expect focus_of(tab) == "Archive" and tab.texts(css(".trail kbd")) == ["Up Arrow"]
  tab.click("Duplicate")
  expect tab.is_visible("Ran “Duplicate”") and not is_open(tab) and focus_of(tab) == "control"
}

test "a click elsewhere closes the list" {
  tab = open_pattern(:select, "/specimen")
  tab.click(css(the_control))
  expect is_open(tab)
  tab.click(css("h1"))
  expect not is_open(tab) and chosen_items(tab, sample(:select).items) == ["Standard"]
}

test "checkboxes are ticked once for each click, and the start button clears them" {
  tab = open_pattern(:checkboxes, "/specimen")
  items = sample(:checkboxes).items
  tab.click("Dietary needs")
  tab.click("Halal")
  tab.click("Vegetarian")
  expect chosen_items(tab, items) == ["Vegetarian", "Halal"] and focus_of(tab) == "Vegetarian"
  tab.click("Back to start")
  expect chosen_items(tab, items).is_empty() and focus_of(tab) == "before"
}

test "a text field can be edited and pasted in" {
  tab = open_pattern(:autocomplete, "/specimen")
  tab.type(css(the_control), "Li")
  expect shown_items(tab) == ["Lima"]
  tab.press("backspace")
  expect shown_items(tab) == ["Lagos", "Lima"]
  tab.paste(css(the_control), "ondon")
  expect not is_open(tab) and tab.value(css(the_control)) == "London"
}

test "a shortcut is left to the browser" {
  tab = open_pattern(:action_menu, "/specimen")
  tab.click("Actions")
  tab.press(each("ctrl+d", "alt+d", "ctrl+alt+d", "meta+d", "alt+end"))
  expect focus_of(tab) == "Rename"
}

test "a letter that's typed with Option or AltGr jumps to its item" {
  tab = open_tab("/specimen")
  switch_to(tab, :listbox, item_lines: "Kraków\nGdańsk\nŁódź")
  tab.press_in("Start here", "tab")
  tab.press("alt+ł")
  expect focus_of(tab) == "Łódź"
}

test "there's no specimen before the interview" {
  tab = open_tab("/specimen")
  expect tab.count(css("#specimen")) == 0
  tab.click("Go to the interview")
  expect tab.address() == "/"
}
