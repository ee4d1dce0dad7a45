// One keyboard check: from a known state, a key should lead to another.
import json { Json }
import ./behavior { press }
import ./control { Control, State }
import ./keys { Key }

// How much a difference matters, from most to least.
pub table Need | label: Str {
  essential    | "Essential"
  important    | "Important"
  optional     | "Optional"
}

// What a check's key is for. With the presses, it names the check in a saved audit.
pub table Goal   | phrase: Str {
  enters         | "moves to the control"
  passes         | "moves on past the control"
  returns        | "comes back to the control"
  backs_out      | "moves back out of the control"
  opens          | "opens the list"
  opens_at_first | "opens the list at its first item"
  opens_at_last  | "opens the list at its last item"
  opens_at_match | "opens the list at a matching item"
  reopens        | "reopens the list at the chosen item"
  filters        | "suggests the matching items"
  enters_list    | "moves into the list"
  accepts        | "accepts a suggestion after typing"
  next           | "moves to the next item"
  previous       | "moves to the previous item"
  visits_all     | "goes on through to the last item"
  to_first       | "moves to the first item"
  to_last        | "moves to the last item"
  wraps_to_first | "wraps round to the first item"
  wraps_to_last  | "wraps round to the last item"
  stops_at_end   | "stops at the last item"
  jumps          | "jumps to a matching item"
  runs           | "runs the command"
  follows        | "goes to the item's page"
  chooses        | "chooses the item"
  unchooses      | "takes the choice back"
  closes         | "closes the list"
  cancels        | "closes the list without choosing"
  clears         | "clears the field"
  leaves         | "leaves the open list"
  keeps_choice   | "chooses the item and moves on"
}

// A step can say how often to press a key, but not how often to type a letter.
pub data Check { from: State, key: Key, times: Size = 1, goal: Goal, to: State, need: Need }
  where times == 1 or (times > 1 and key is not :letter(_))

pub fn Check.title(self) -> Text {
  subject = if @key is :letter(letter) { "Typing “{letter}”" } else { @key.label() }
  "{subject} {@goal.phrase}"
}

// No two checks of one control have the same id.
pub data CheckId { goal: Goal, key: Key, times: Size = 1 }

pub CheckId is Json

pub fn Check.id(self) -> CheckId { CheckId { goal: @goal, key: @key, times: @times } }

// The state that pressing a key so many times leads to.
pub spec fn pressed(control: Control, state: State, key: Key, times: Int) -> State {
  decreases times

  if times <= 0 { state } else { press(control, pressed(control, state, key, times - 1), key) }
}

// Whether the specimen does what the check says.
pub spec fn is_true_of(control: Control, check: Check) -> Bool {
  pressed(control, check.from, check.key, check.times) == check.to
}

// Whether each check begins at the start, or where an earlier one ends.
pub spec fn follow_on(checks: [Check], start: State) -> Bool {
  every i, check in checks {
    check.from == start or any earlier in 0..i { checks[earlier].to == check.from }
  }
}
