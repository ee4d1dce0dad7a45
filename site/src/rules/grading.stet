// Where each check stands, given what the auditor has seen the client's version do.
import ./catalog { checks_for }
import ./check { Check, is_true_of }
import ./control { Control, State }
import ./importance { tick_counts, with_ticks_counted }
import ./observation { Observation, Seen, has_worked }
import ./routes {
  can_reach, find_route, is_cheapest, is_route, more_moves_reach_as_far, replayed,
  replays_to_its_end,
}
import ./workarounds { Workaround, workaround_for }

part grading_proofs

pub type Standing =
  | answered(Observation)
  | ready     // It can be reached, and hasn't been answered.
  | waiting   // Whether it can be reached depends on checks that haven't been answered.
  | untested  // Every way to it goes through a failure that has no workaround.

pub data Graded {
  check: Check,
  standing: Standing,
  // These end with the check's own, and are empty unless it can be reached.
  steps: List<Check> = [],
  // For each step, the workaround that gets past it, if it needs one. The last never does.
  workarounds: List<Workaround?> = [],
  // The way past this check itself, if it was reached and failed.
  own_workaround: Workaround? = none,
  // Its answer is ticked as acceptable, and the tick counts.
  is_accepted: Bool = false,
} where workarounds.size == steps.size

// How a check is listed in the report.
pub table Status | label: Str {
  same           | "Same"
  different      | "Different"
  accepted       | "Accepted"
  untested       | "Untested"
  unanswered     | "Not answered"
}

pub fn Graded.status(self) -> Status {
  claim (result == :untested) == (@standing == :untested)
  claim (result is :same | :different | :accepted) == (@standing is :answered(_))
  claim (result == :same) == (@observation()?.outcome == :same)
  claim if result is :different | :accepted { (result == :accepted) == @is_accepted }

  match @standing {
    :answered(observation) if observation.outcome == :same => :same
    :answered(_) => if @is_accepted { :accepted } else { :different }
    :ready | :waiting => :unanswered
    :untested => :untested
  }
}

pub fn Graded.is_reached(self) -> Bool { @standing is :answered(_) | :ready }

pub fn Graded.has_failed(self) -> Bool {
  claim result == is_failure(self)

  @standing is :answered(observation) and not observation.outcome.arrives()
}

// Whether Compare offers “This is acceptable”.
pub fn Graded.can_be_ticked(self) -> Bool {
  @check.need != :essential and @standing is :answered(given) and given.outcome != :same
}

pub fn Graded.observation(self) -> Observation? {
  if @standing is :answered(observation) { observation } else { none }
}

// Whether the check has an answer, which it took a workaround to get to.
pub fn Graded.is_after_workaround(self) -> Bool {
  @standing is :answered(_) and @workarounds.any(workaround => workaround is not none)
}

// Whether the client's version can be brought to where the check ends.
pub fn can_pass(seen: Seen, check: Check) -> Bool {
  has_worked(seen, check) or workaround_for(seen, check) is not none
}

fn is_dead_end(seen: Seen, check: Check) -> Bool {
  seen.has(check.id()) and not can_pass(seen, check)
}

// An answer only counts while its check can be reached. If an earlier answer is changed to a
// failure, the later ones are set aside and not erased, so changing it back restores them.
pub fn grade(control: Control, seen: Seen) -> List<Graded> {
  spec start = control.start()
  spec usable = checks_for(control).filter(check => can_pass(seen, check))
  claim result.size == checks_for(control).size
  claim every i, row in result { row.check == checks_for(control)[i] }
  claim every row in result { is_reproducible(control, seen, row) }
  claim every row in result {
    (row.standing is :answered(_) | :ready) == can_reach(usable, start, row.check.from)
  }

  claim every row in result {
    (row.standing == :untested)
      == not can_reach(not_ruled_out(checks_for(control), start, seen), start, row.check.from)
  }

  claim every row in result {
    if row.is_reached() { takes_best_way(usable, start, seen, row) }
  }

  claim every row in result { row.is_accepted == tick_counts(result, row) }

  // Nothing is written off without a failure, or left waiting when there's nothing more to ask.
  claim is_explained(result)
  claim if result.any(row => row.standing == :waiting) { result.any(row => row.standing == :ready) }

  checks = checks_for(control)
  passable = checks.filter(check => can_pass(seen, check))
  hopeful = not_ruled_out(checks, control.start(), seen)
  prove every check in checks {
    if can_reach(passable, start, check.from) { can_reach(hopeful, start, check.from) }
  } by {
    more_moves_reach_as_far(passable, hopeful, start, check.from)
  }

  graded = checks.map(check => grade_one(control, seen, check, passable, hopeful))
  rows = with_ticks_counted(graded)
  prove every row in graded {
    if row.is_reached() { takes_best_way(usable, start, seen, row) }
  }

  proof untested_follows_failure(checks, start, seen, rows)
  proof waiting_follows_ready(checks, start, seen, rows)
  rows
}

// The check was reached, and its key didn't get where it should have.
pub spec fn is_failure(row: Graded) -> Bool {
  row.standing is :answered(observation) and observation.outcome is not :same | :also_scrolls
}

pub spec fn is_blocking(row: Graded) -> Bool { is_failure(row) and row.own_workaround is none }

// Each untested check begins where an earlier one ends, which blocks or is untested itself.
pub spec fn is_explained(rows: [Graded]) -> Bool {
  every i, row in rows {
    if row.standing == :untested {
      any earlier in 0..i {
        rows[earlier].check.to == row.check.from
          and (is_blocking(rows[earlier]) or rows[earlier].standing == :untested)
      }
    }
  }
}

// The steps of a check that was reached give its expected result in the specimen, they get to it
// only by keys that worked or have a workaround, and its answer is the auditor's own.
spec fn is_reproducible(control: Control, seen: Seen, row: Graded) -> Bool {
  has_sound_steps = row.steps.last() == row.check
    and replayed(control, row.steps) == row.check.to
    and every i in 0..row.steps.size - 1 {
      has_worked(seen, row.steps[i]) or workaround_for(seen, row.steps[i]) is not none
    }

  match row.standing {
    :answered(observation) => has_sound_steps
      and seen.get(row.check.id()) == observation
      and row.own_workaround == workaround_for(seen, row.check)
    :ready => has_sound_steps and not seen.has(row.check.id())
    :waiting | :untested => row.steps.is_empty()
  }
}

// The steps before the check's own are the cheapest way to it, and each has its workaround.
pub spec fn takes_best_way(passable: [Check], start: State, seen: Seen, row: Graded) -> Bool {
  if row.steps.is_empty() { return false }
  way = row.steps[..row.steps.size - 1]
  is_route(way, passable, start, row.check.from)
    and is_cheapest(way, passable, start, row.check.from, seen)
    and row.workarounds[way.size] is none
    and every i in 0..way.size { row.workarounds[i] == workaround_for(seen, row.steps[i]) }
}

fn grade_one(
  control: Control,
  seen: Seen,
  check: Check,
  passable: [Check],
  hopeful: [Check],
) -> Graded {
  proved require is_true_of(control, check)
  proved require every step in passable { is_true_of(control, step) and can_pass(seen, step) }
  claim result.check == check and is_reproducible(control, seen, result)
  claim if result.is_reached() { takes_best_way(passable, control.start(), seen, result) }
  claim (result.standing is :answered(_) | :ready)
    == can_reach(passable, control.start(), check.from)
  claim (result.standing == :untested)
    == not (can_reach(passable, control.start(), check.from)
      or can_reach(hopeful, control.start(), check.from))

  route = find_route(passable, control.start(), check.from, seen: seen) else {
    is_blocked = find_route(hopeful, control.start(), check.from) is none
    return Graded { check, standing: if is_blocked { :untested } else { :waiting } }
  }

  steps = route + [check]
  proof replays_to_its_end(control, steps, check.to)
  standing: Standing = if seen.get(check.id()) is some(answer) { :answered(answer) } else { :ready }
  var workarounds = route.map(step => workaround_for(seen, step))
  workarounds.push(none)
  Graded { check, standing, steps, workarounds, own_workaround: workaround_for(seen, check) }
}

// All the checks except those that were reached and failed, and have no workaround.
fn not_ruled_out(checks: [Check], start: State, seen: Seen) -> List<Check> {
  claim result == checks.filter(check => not is_ruled_out(checks, start, seen, check))

  passable = checks.filter(check => can_pass(seen, check))
  checks.filter(
    check => not (is_dead_end(seen, check) and find_route(passable, start, check.from) is not none)
  )
}

spec fn is_ruled_out(checks: [Check], start: State, seen: Seen, check: Check) -> Bool {
  is_dead_end(seen, check)
    and can_reach(checks.filter(step => can_pass(seen, step)), start, check.from)
}

// The failures that stand between the start and an untested check. Each has no workaround, and
// would have led to it by way of checks that are untested too.
pub fn causes_of(rows: [Graded], check: Check) -> List<Check> {
  claim every cause in result {
    any row in rows { row.check == cause and is_cause(rows, row, check) }
  }

  claim every row in rows {
    if is_cause(rows, row, check) { result.has(row.check) }
  }

  cut_off = rows.filter(row => row.standing == :untested).map(row => row.check)
  rows
    .filter(row => row.has_failed() and row.own_workaround is none)
    .map(row => row.check)
    .filter(failure => find_route(cut_off, failure.to, check.from) is not none)
}

pub spec fn is_cause(rows: [Graded], row: Graded, check: Check) -> Bool {
  is_blocking(row) and can_reach(untested_checks(rows), row.check.to, check.from)
}

spec fn untested_checks(rows: [Graded]) -> [Check] {
  rows.filter(row => row.standing == :untested).map(row => row.check)
}

// The checks as they'd be graded for a faultless control, so that each has its shortest steps.
pub fn faultless(control: Control) -> List<Graded> {
  grade(control, Map.of(checks_for(control), check => (check.id(), Observation { outcome: :same })))
}

// The untested checks that this failure is a cause of.
pub fn blocked_by(rows: [Graded], failure: Check) -> List<Graded> {
  rows.filter(row => row.standing == :untested and causes_of(rows, row.check).has(failure))
}
