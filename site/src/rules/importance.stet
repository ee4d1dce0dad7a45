// When a selection list's opening keys matter more than each of them does by itself.
import ./check { Check }
import ./graded { Graded, is_failure }
import ./keys { Key }
import ./observation { Seen, has_worked }
import ./workarounds { workaround_for }

// Any one of these keys will do to open a selection list, so none is Essential until all of them
// fail. End and typing open it too, but few users would try them. Nor is the list shut if one of
// them half opens it, and the keyboard can do the rest.
// `openings` are the checks that can be reached, and whose goal is just to open the list.
pub fn is_list_shut(openings: [Check], seen: Seen) -> Bool {
  all_fail = [Key.enter, :space, :down].all(
    key => openings.any(check => check.key == key and has_failed(seen, check))
  )

  all_fail and not openings.any(check => lets_keyboard_in(seen, check))
}

fn has_failed(seen: Seen, check: Check) -> Bool {
  seen.has(check.id()) and not has_worked(seen, check)
}

fn lets_keyboard_in(seen: Seen, check: Check) -> Bool {
  seen.get(check.id())?.outcome == :half_opens and workaround_for(seen, check)?.needs_mouse == false
}

// Enter, Space and Down Arrow were each reached and failed, and none half opens the list with a
// workaround that needs no mouse.
pub spec fn opens_by_no_key(rows: [Graded]) -> Bool {
  fails_to_open(rows, :enter)
    and fails_to_open(rows, :space)
    and fails_to_open(rows, :down)
    and not any row in rows {
      row.check.goal == :opens
        and row.observation()?.outcome == :half_opens
        and row.own_workaround?.needs_mouse == false
    }
}

pub spec fn fails_to_open(rows: [Graded], key: Key) -> Bool {
  any row in rows {
    row.check.goal == :opens and row.check.key == key and is_failure(row)
  }
}
