// How much a difference matters, and whether it can be accepted.
import ./check { Check, Need }
import ./graded { Graded }
import ./keys { Key }

// How much the report says that a check matters, given how the others came out.
pub fn reported_need(rows: [Graded], check: Check) -> Need {
  if keeps_list_shut(rows, check) { :essential } else { check.need }
}

// Any one of these keys will do to open a selection list, so none is Essential until all of them
// fail. End and typing open it too, but few users would try them. Nor is the list shut if one of
// them half opens it, and the keyboard can do the rest.
pub fn keeps_list_shut(rows: [Graded], check: Check) -> Bool {
  check.goal == :opens
    and [Key.enter, :space, :down].all(
      key => rows.any(row => row.check.goal == :opens and row.check.key == key and row.has_failed())
    )
    and not rows.any(row => row.check.goal == :opens and lets_keyboard_in(row))
}

fn lets_keyboard_in(row: Graded) -> Bool {
  row.observation()?.outcome == :half_opens and row.own_workaround?.needs_mouse == false
}

// A tick counts for nothing on a check that the report gives as Essential, or else a list that no
// key opens could be reported with no difference at all.
pub fn tick_counts(rows: [Graded], row: Graded) -> Bool {
  row.standing is :answered(given)
    and given.outcome != :same
    and given.is_acceptable
    and reported_need(rows, row.check) != :essential
}

pub fn with_ticks_counted(rows: [Graded]) -> List<Graded> {
  claim result.size == rows.size
  claim every i, row in result { row == Graded { ..rows[i], is_accepted: row.is_accepted } }
  claim every row in result { row.is_accepted == tick_counts(result, row) }

  rows.map(row => Graded { ..row, is_accepted: tick_counts(rows, row) })
}
