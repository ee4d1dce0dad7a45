// A check with where it stands, and the status that it's listed under.
import ./check { Check, Need }
import ./observation { Observation }
import ./workarounds { Workaround }

pub type Standing =
  | answered(Observation)
  | ready     // It can be reached, and hasn't been answered.
  | waiting   // Whether it can be reached depends on checks that haven't been answered.
  | untested  // Every way to it goes through a failure that has no workaround.

// A check on the way to another, with the workaround that gets past it if its key failed.
pub data Step { check: Check, workaround: Workaround? }

pub data Graded {
  check: Check,
  standing: Standing,
  // The steps before the check's own, if it can be reached.
  way: List<Step> = [],
  // The way past this check itself, if it was reached and failed.
  own_workaround: Workaround? = none,
  // It's one of a selection list's opening keys, and none of them opens the list.
  keeps_list_shut: Bool,
}

// How a check is listed in the report.
pub table Status | label: Str {
  same           | "Same"
  different      | "Different"
  accepted       | "Accepted"
  untested       | "Untested"
  unanswered     | "Not answered"
}

pub fn Graded.status(self) -> Status {
  claim (result == :untested) == (@standing == :untested)
  claim (result is :same | :different | :accepted) == (@standing is :answered(_))
  claim (result == :same) == (@observation()?.outcome == :same)
  claim if result is :different | :accepted { (result == :accepted) == @is_accepted() }

  match @standing {
    :answered(observation) if observation.outcome == :same => :same
    :answered(_) => if @is_accepted() { :accepted } else { :different }
    :ready | :waiting => :unanswered
    :untested => :untested
  }
}

pub fn Graded.is_reached(self) -> Bool { @standing is :answered(_) | :ready }

pub fn Graded.has_failed(self) -> Bool {
  claim result == is_failure(self)

  @standing is :answered(observation) and not observation.outcome.arrives()
}

// How much the report says that the check matters.
pub fn Graded.reported_need(self) -> Need {
  if @keeps_list_shut { :essential } else { @check.need }
}

// Whether Compare offers “This is acceptable”.
pub fn Graded.can_be_ticked(self) -> Bool {
  @check.need != :essential and @standing is :answered(given) and given.outcome != :same
}

// A tick counts for nothing on a key that keeps the list shut, or else a list that no key opens
// could be reported with no difference at all.
pub fn Graded.is_accepted(self) -> Bool {
  @can_be_ticked() and @observation()?.is_acceptable == true and not @keeps_list_shut
}

pub fn Graded.observation(self) -> Observation? {
  if @standing is :answered(observation) { observation } else { none }
}

// The checks whose keys are pressed to try this one, ending with its own.
pub fn Graded.sequence(self) -> List<Check> {
  claim result == checks_on(@way) + [@check]

  var checks = @way.map(step => step.check)
  checks.push(@check)
  checks
}

// Whether the check has an answer, which it took a workaround to get to.
pub fn Graded.is_after_workaround(self) -> Bool {
  @standing is :answered(_) and @way.any(step => step.workaround is not none)
}

// The check was reached, and its key didn't get where it should have.
pub spec fn is_failure(row: Graded) -> Bool {
  row.standing is :answered(observation) and observation.outcome is not :same | :also_scrolls
}

pub spec fn is_blocking(row: Graded) -> Bool { is_failure(row) and row.own_workaround is none }

pub spec fn checks_on(way: [Step]) -> [Check] { way.map(step => step.check) }
