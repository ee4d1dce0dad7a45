// Which of the auditor's workarounds count.
import ./check { Check }
import ./observation { Observation, Seen, has_worked }
import ./typed_text { single_line }

// What to do after a failed key, to bring the client's version to the expected result.
pub data Workaround { text: Text, needs_mouse: Bool }

// One that's blank, or whose key didn't fail, counts for nothing.
fn workaround_in(given: Observation) -> Workaround? {
  claim (result is none)
    == (given.outcome is :same | :also_scrolls or single_line(given.workaround).is_empty())
  claim if result is some(found) {
    found.text == single_line(given.workaround) and found.needs_mouse == given.needs_mouse
  }

  if given.outcome.arrives() { return none }
  text = single_line(given.workaround)
  if text.is_empty() { none } else { Workaround { text, needs_mouse: given.needs_mouse } }
}

pub fn workaround_for(seen: Seen, check: Check) -> Workaround? {
  workaround_in(try seen.get(check.id()))
}

// Whether the client's version can be brought to where the check ends.
pub fn can_pass(seen: Seen, check: Check) -> Bool {
  has_worked(seen, check) or workaround_for(seen, check) is not none
}

// The checks that steps may go through.
pub spec fn passable_checks(checks: [Check], seen: Seen) -> [Check] {
  checks.filter(check => can_pass(seen, check))
}
