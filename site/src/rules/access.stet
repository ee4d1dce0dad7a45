// The proofs that a specimen can always be entered and left by keyboard alone. They're about every
// sound state, and a `Specimen` is never in any other, whichever keys or clicks it has had.
import ./behavior { press }
import ./control { Control, State }
import ./keys { Key }

pub proof fn can_be_entered(control: Control, state: State) {
  claim if state.focus == :before { press(control, state, :tab).focus.is_inside() }
  claim if state.focus == :after { press(control, state, :shift_tab).focus.is_inside() }
}

// Whether pressing `key` over and over takes the focus out, in at most `presses`.
spec fn gets_out(control: Control, state: State, key: Key, presses: Int) -> Bool {
  decreases presses

  not state.focus.is_inside()
    or (presses > 0 and gets_out(control, press(control, state, key), key, presses - 1))
}

pub proof fn can_be_left(control: Control, state: State) {
  require control.is_sound(state)
  claim gets_out(control, state, :tab, control.items.size + 1)
  claim gets_out(control, state, :shift_tab, control.items.size + 1)

  leaves_forward(control, state, control.items.size + 1)
  leaves_backward(control, state, control.items.size + 1)
}

// Each key leaves by its own side, so the rest of the page can be reached in both directions.
pub proof fn is_left_in_order(control: Control, state: State) {
  require state.focus.is_inside()
  claim press(control, state, :tab).focus != :before
  claim press(control, state, :shift_tab).focus != :after
}

// Tab never moves back, so it needs at most one press for each stop that's still ahead.
proof fn leaves_forward(control: Control, state: State, presses: Int) {
  require presses >= match state.focus {
    :control => control.items.size + 1
    :item(item) => max(1, control.items.size - item)
    else => 0
  }

  claim gets_out(control, state, :tab, presses)
  decreases presses

  if state.focus.is_inside() {
    leaves_forward(control, press(control, state, :tab), presses - 1)
  }
}

proof fn leaves_backward(control: Control, state: State, presses: Int) {
  require presses >= match state.focus {
    :control => 1
    :item(item) => item + 2
    else => 0
  }

  claim gets_out(control, state, :shift_tab, presses)
  decreases presses

  if state.focus.is_inside() {
    leaves_backward(control, press(control, state, :shift_tab), presses - 1)
  }
}
