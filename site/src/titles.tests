// The titles of the checks that several files of tests name.

// A selection list has all three of these, and a set of links or checkboxes has the first two.
pub const enter_opens = "Enter opens the list"
pub const space_opens = "Space opens the list"
pub const down_opens = "Down Arrow opens the list"

// These open a selection list too.
pub const end_opens = "End opens the list at its last item"
pub const typing_opens = "Typing “c” opens the list at a matching item"
pub const list_openings: List<Str> = [enter_opens, space_opens, down_opens, end_opens, typing_opens]

// A menu has all four of these, and a text field has the last two.
pub const enter_opens_at_first = "Enter opens the list at its first item"
pub const space_opens_at_first = "Space opens the list at its first item"
pub const down_opens_at_first = "Down Arrow opens the list at its first item"
pub const up_opens_at_last = "Up Arrow opens the list at its last item"

pub const menu_openings: List<Str> = [
  enter_opens_at_first,
  space_opens_at_first,
  down_opens_at_first,
  up_opens_at_last,
]

pub const down_wraps = "Down Arrow wraps round to the first item"
pub const home_moves = "Home moves to the first item"
pub const enter_chooses = "Enter chooses the item"
pub const escape_closes = "Escape closes the list"
