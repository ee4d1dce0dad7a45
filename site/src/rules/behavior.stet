// What each key does to a specimen. The page draws these states, and has no key logic of its own.
import ./control { Control, Spot, State }
import ./keys { Key }

pub fn press(control: Control, state: State, key: Key) -> State {
  claim if control.is_sound(state) { control.is_sound(result) }

  now = State { ..copy state, done: none }
  match (state.focus, key) {
    (:before, :tab) | (:after, :shift_tab) => arrive(control, now, :control)
    (:before | :after, :enter | :space) => control.start()
    (:before | :after, _) => now
    (:control, :tab) if not (now.is_open and control.pattern.family == :disclosure) =>
      close(now, :after)
    (:control, :shift_tab) => close(now, :before)
    (:control, _) => press_on_control(control, now, key)
    (:item(item), _) => press_on_item(control, now, item, key)
  }
}

// The focus has come to `spot`, whether by a key, a pointer or a screen reader.
pub fn arrive(control: Control, state: State, spot: Spot) -> State {
  claim if control.is_sound(state) { control.is_sound(result) }

  match spot {
    :before | :after => close(state, spot)
    :control if not control.pattern.has_popup() => move(state, state.chosen.min() else 0)
    :control => close(state, :control)
    :item(item) => if control.shows(state, item) { move(state, item) } else { state }
  }
}

// Does what an item is for, as Enter or a click on it would.
pub fn activate(control: Control, state: State, item: Size) -> State {
  match control.pattern.effect {
    :runs | :goes => State { ..close(state, :control), text: "", done: item }
    :picks if not control.pattern.has_popup() => State { ..move(state, item), chosen: [item] }
    :picks => State { ..close(state, :control), chosen: [item] }
    :toggles => State { ..move(state, item), text: "", chosen: toggled(state.chosen, item) }
    :fills => State { ..close(state, :control), text: control.items.get(item) else "" }
  }
}

// A combobox's text has changed. Its list is open just when something that was typed has a match.
pub fn type_in(control: Control, state: State, text: Str) -> State {
  has_matches = not text.is_empty() and control.first_match(text) is not none
  State { ..copy state, focus: :control, text, is_open: has_matches, done: none }
}

fn press_on_control(control: Control, state: State, key: Key) -> State {
  chosen = state.chosen.min() else 0
  match (control.pattern.family, key) {
    (:combobox, :escape) if not state.is_open => State { ..state, text: "" }
    (_, :escape) => close(state, :control)
    (:menu, :enter | :space | :down) => open(state, 0)
    (:menu, :up) => open(state, control.last())
    (:disclosure, :enter | :space) => State { ..state, is_open: not state.is_open }
    (:disclosure, :tab) => move(state, 0)
    (:select, :enter | :space | :down) => open(state, chosen)
    (:select, :up | :home) => open(state, 0)
    (:select, :end) => open(state, control.last())
    (:select, :letter(letter)) => open(state, next_match(control, chosen, letter))
    (:combobox, :down) => open(state, control.first_match(state.text) else return state)
    (:combobox, :up) =>
      open(state, control.last_match(state.text, control.items.size) else return state)
    (:combobox, :enter) => close(state, :control)
    (:combobox, _) => press_in_field(control, state, key)
    else => state
  }
}

fn press_on_item(control: Control, state: State, item: Size, key: Key) -> State {
  match control.pattern.family {
    :menu => press_in_menu(control, state, item, key)
    :disclosure => press_in_disclosure(control, state, item, key)
    :select => press_in_select(control, state, item, key)
    :listbox => press_in_listbox(control, state, item, key)
    :combobox => press_in_suggestions(control, state, item, key)
  }
}

fn press_in_menu(control: Control, state: State, item: Size, key: Key) -> State {
  match key {
    :tab => close(state, :after)
    :shift_tab | :escape => close(state, :control)
    :enter => close(activate(control, state, item), :control)
    :space if control.pattern.effect == :picks => State { ..state, chosen: [item] }
    :space => activate(control, state, item)
    :down if item == control.last() => move(state, 0)
    :up if item == 0 => move(state, control.last())
    else => move(state, step_from(control, item, key))
  }
}

// The items are ordinary links or checkboxes, so each is a tab stop.
fn press_in_disclosure(control: Control, state: State, item: Size, key: Key) -> State {
  match (key, control.pattern.effect) {
    (:tab, _) => if item < control.last() { move(state, item + 1) } else { close(state, :after) }
    (:shift_tab, _) => if item > 0 {
      move(state, item - 1)
    } else {
      State { ..state, focus: :control }
    }
    (:escape, _) => close(state, :control)
    (:enter, :goes) | (:space, :toggles) => activate(control, state, item)
    else => state
  }
}

fn press_in_select(control: Control, state: State, item: Size, key: Key) -> State {
  match key {
    :tab => close(activate(control, state, item), :after)
    :shift_tab => close(activate(control, state, item), :before)
    :escape => close(state, :control)
    :enter | :space => activate(control, state, item)
    else => move(state, step_from(control, item, key))
  }
}

// Where only one option can be chosen, the selection follows the focus.
fn press_in_listbox(control: Control, state: State, item: Size, key: Key) -> State {
  match key {
    :tab => close(state, :after)
    :shift_tab => close(state, :before)
    :space => activate(control, state, item)
    _ if control.pattern.effect == :picks => activate(control, state, step_from(control, item, key))
    else => move(state, step_from(control, item, key))
  }
}

fn press_in_suggestions(control: Control, state: State, item: Size, key: Key) -> State {
  match key {
    :tab => close(state, :after)
    :shift_tab => close(state, :before)
    :escape => close(state, :control)
    :enter => activate(control, state, item)
    :down => move(state, next_match(control, item, state.text))
    :up => move(state, previous_match(control, item, state.text))
    else => press_in_field(control, state, key)
  }
}

// Editing keys always go to the text field, even while a suggestion has the focus.
fn press_in_field(control: Control, state: State, key: Key) -> State {
  match key {
    :letter(letter) => type_in(control, state, state.text + letter)
    :space => type_in(control, state, state.text + " ")
    else => State { ..state, focus: :control }
  }
}

// The item that a key moves to, in a list that stops at its ends.
fn step_from(control: Control, item: Size, key: Key) -> Size {
  match key {
    :down if item < control.last() => item + 1
    :up if item > 0 => item - 1
    :home => 0
    :end => control.last()
    :letter(letter) => next_match(control, item, letter)
    else => item
  }
}

// These two go round the ends, and stay on `item` if nothing matches.
fn next_match(control: Control, item: Size, prefix: Str) -> Size {
  control.first_match(prefix, from: min(item, control.last()) + 1)
    else control.first_match(prefix)
    else item
}

fn previous_match(control: Control, item: Size, prefix: Str) -> Size {
  control.last_match(prefix, min(item, control.last()))
    else control.last_match(prefix, control.items.size)
    else item
}

fn toggled(chosen: [Size], item: Size) -> List<Size> {
  if chosen.has(item) { chosen.filter(other => other != item) } else { chosen + [item] }
}

fn move(state: State, item: Size) -> State { State { ..copy state, focus: :item(item) } }

fn open(state: State, item: Size) -> State { State { ..move(state, item), is_open: true } }

fn close(state: State, focus: Spot) -> State { State { ..copy state, focus, is_open: false } }
