import ./fixtures { fruit }
import ./pattern { Pattern }

// The state after tabbing to the control and pressing `keys`.
fn after(pattern: Pattern, keys: [Key]) -> State {
  control = fruit(pattern)
  var state = press(control, control.start(), :tab)
  for key in keys { state = press(control, state, key) }
  state
}

test "a menu wraps, and runs the item that has the focus" {
  expect after(:action_menu, [:enter, :up]) == State { focus: :item(3), is_open: true }
  expect after(:action_menu, [:up, :down, :down, :enter]) == State { focus: :control, done: 1 }
}

test "a letter goes on to the next item that begins with it, in any case" {
  expect after(:action_menu, [:enter, :letter("B")]).focus == :item(1)
  expect after(:action_menu, [:enter, :letter("b"), :letter("b")]).focus == :item(3)
  expect after(:action_menu, [:up, :letter("b")]).focus == :item(1)
  expect after(:action_menu, [:up, :letter("z")]).focus == :item(3)
}

test "a selection list keeps its value on Escape, and reopens at what's chosen" {
  expect after(:select, [:down, :down, :escape]).chosen == [0]
  expect after(:select, [:end, :down, :up, :enter, :down]).focus == :item(2)
  expect after(:select, [:down, :down, :tab]) == State { focus: :after, chosen: [1] }
}

test "links ignore the arrow keys and Space" {
  expect after(:links, [:enter, :tab, :down, :space]) == State { focus: :item(0), is_open: true }
}

test "a listbox is entered at its first chosen option" {
  keys: List<Key> = [:end, :space, :up, :space, :home, :tab, :shift_tab]
  expect after(:multi_listbox, keys) == State { focus: :item(2), chosen: [3, 2] }
}

test "the arrow keys skip the suggestions that don't match" {
  expect after(:autocomplete, [:letter("b"), :down, :down]).focus == :item(3)
  expect after(:autocomplete, [:letter("b"), :up, :up, :enter]).text == "Banana"
  expect after(:autocomplete, [:letter("z"), :down]) == State { focus: :control, text: "z" }
}
