// The auditor's answer to a check, as it's saved.
import json { Json }
import ./check { Check, CheckId }

// What the client's version did when a check's key was pressed.
pub type Outcome =
  | same
  | nothing
  | wrong_list
  | half_opens
  | wrong_focus
  | lost_focus
  | wrong_result
  | also_scrolls
  | other

// A page that scrolls when it shouldn't is a fault, but the control still gets where it was going.
pub fn Outcome.arrives(self) -> Bool { self is :same | :also_scrolls }

// The note and the workaround are as they were typed, and outlast a change of outcome.
pub data Observation {
  outcome: Outcome,
  note: Text = "",
  workaround: Text = "",
  needs_mouse: Bool = false,
  // The auditor ticked “This is acceptable” for this outcome.
  is_acceptable: Bool = false,
}

pub Observation is Json

pub fn Observation.with_outcome(self, outcome: Outcome) -> Observation {
  claim result.is_acceptable == (@is_acceptable and outcome == @outcome)
  claim result == Observation { ..self, outcome, is_acceptable: result.is_acceptable }

  if outcome == @outcome { self } else { Observation { ..self, outcome, is_acceptable: false } }
}

pub type Seen = Map<CheckId, Observation>

pub fn has_worked(seen: Seen, check: Check) -> Bool {
  claim result == (seen.get(check.id())?.outcome is some(:same | :also_scrolls))

  seen.get(check.id()) is some(observation) and observation.outcome.arrives()
}
