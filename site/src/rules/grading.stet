// Works out where each check stands, given what the auditor has seen the client's version do.
import ./catalog { checks_for }
import ./check { Check, is_true_of }
import ./control { Control, State }
import ./graded { Graded, Standing, Step, checks_on, is_blocking }
import ./importance { is_list_shut, opens_by_no_key }
import ./observation { Observation, Seen, has_worked }
import ./routes {
  can_reach, find_route, has_route, is_cheapest, is_route, more_moves_reach_as_far, replayed,
  replays_to_its_end,
}
import ./workarounds { can_pass, passable_checks, workaround_for }

part grading_proofs

// An answer only counts while its check can be reached. If an earlier answer is changed to a
// failure, the later ones are set aside and not erased, so changing it back restores them.
pub fn grade(control: Control, seen: Seen) -> List<Graded> {
  spec start = control.start()
  spec listed = checks_for(control)
  claim result.size == listed.size
  claim every i, row in result { row.check == listed[i] }
  claim every row in result { is_reproducible(control, seen, row) }
  claim every row in result {
    (row.standing is :answered(_) | :ready)
      == can_reach(passable_checks(listed, seen), start, row.check.from)
  }

  claim every row in result {
    (row.standing == :untested)
      == not can_reach(hopeful_checks(listed, start, seen), start, row.check.from)
  }

  claim every row in result {
    if row.is_reached() {
      takes_best_way(passable_checks(listed, seen), start, seen, row)
    }
  }

  claim every row in result {
    row.keeps_list_shut == (row.check.goal == :opens and opens_by_no_key(result))
  }

  // Nothing is written off without a failure, or left waiting when there's nothing more to ask.
  claim is_explained(result)
  claim if result.any(row => row.standing == :waiting) { result.any(row => row.standing == :ready) }

  checks = checks_for(control)
  passable = checks.filter(check => can_pass(seen, check))
  hopeful = not_ruled_out(checks, passable, control.start(), seen)
  prove every check in checks {
    if can_reach(passable, start, check.from) { can_reach(hopeful, start, check.from) }
  } by {
    more_moves_reach_as_far(passable, hopeful, start, check.from)
  }

  openings = checks.filter(
    check => check.goal == :opens and has_route(passable, control.start(), check.from)
  )
  is_shut = is_list_shut(openings, seen)
  rows = checks.map(check => grade_one(control, seen, check, passable, hopeful, is_shut))
  proof rows_show_shut_list(checks, start, seen, rows, openings)
  proof untested_follows_failure(checks, start, seen, rows)
  proof waiting_follows_ready(checks, start, seen, rows)
  rows
}

// Each untested check begins where an earlier one ends, which blocks or is untested itself.
pub spec fn is_explained(rows: [Graded]) -> Bool {
  every i, row in rows {
    if row.standing == :untested {
      any earlier in 0..i {
        rows[earlier].check.to == row.check.from
          and (is_blocking(rows[earlier]) or rows[earlier].standing == :untested)
      }
    }
  }
}

// The steps of a check that was reached give its expected result in the specimen, they get to it
// only by keys that worked or have a workaround, and its answer is the auditor's own.
spec fn is_reproducible(control: Control, seen: Seen, row: Graded) -> Bool {
  has_sound_steps = replayed(control, checks_on(row.way) + [row.check]) == row.check.to
    and every step in row.way {
      has_worked(seen, step.check) or workaround_for(seen, step.check) is not none
    }

  match row.standing {
    :answered(observation) => has_sound_steps
      and seen.get(row.check.id()) == observation
      and row.own_workaround == workaround_for(seen, row.check)
    :ready => has_sound_steps and not seen.has(row.check.id())
    :waiting | :untested => row.way.is_empty()
  }
}

// The steps before the check's own are the cheapest way to it, and each has its workaround.
pub spec fn takes_best_way(passable: [Check], start: State, seen: Seen, row: Graded) -> Bool {
  is_route(checks_on(row.way), passable, start, row.check.from)
    and is_cheapest(checks_on(row.way), passable, start, row.check.from, seen)
    and every step in row.way { step.workaround == workaround_for(seen, step.check) }
}

fn grade_one(
  control: Control,
  seen: Seen,
  check: Check,
  passable: [Check],
  hopeful: [Check],
  is_shut: Bool,
) -> Graded {
  proved require is_true_of(control, check)
  proved require every step in passable { is_true_of(control, step) and can_pass(seen, step) }
  claim result.check == check and is_reproducible(control, seen, result)
  claim result.keeps_list_shut == (check.goal == :opens and is_shut)
  claim if result.is_reached() { takes_best_way(passable, control.start(), seen, result) }
  claim (result.standing is :answered(_) | :ready)
    == can_reach(passable, control.start(), check.from)
  claim (result.standing == :untested)
    == not (can_reach(passable, control.start(), check.from)
      or can_reach(hopeful, control.start(), check.from))

  keeps_list_shut = is_shut and check.goal == :opens
  route = find_route(passable, control.start(), check.from, seen) else {
    may_be_reached = has_route(hopeful, control.start(), check.from)
    return Graded {
      check,
      standing: if may_be_reached { :waiting } else { :untested },
      keeps_list_shut,
    }
  }

  way = route.map(move => Step { check: move, workaround: workaround_for(seen, move) })
  prove checks_on(way) == route
  proof replays_to_its_end(control, route + [check], check.to)
  standing: Standing = if seen.get(check.id()) is some(answer) { :answered(answer) } else { :ready }
  Graded { check, standing, way, own_workaround: workaround_for(seen, check), keeps_list_shut }
}

// All the checks except those that were reached and failed, and have no workaround.
fn not_ruled_out(checks: [Check], passable: [Check], start: State, seen: Seen) -> List<Check> {
  proved require passable == passable_checks(checks, seen)
  claim result == hopeful_checks(checks, start, seen)

  checks.filter(check => not (is_dead_end(seen, check) and has_route(passable, start, check.from)))
}

fn is_dead_end(seen: Seen, check: Check) -> Bool {
  seen.has(check.id()) and not can_pass(seen, check)
}

// The checks that steps may yet go through, once every check is answered.
spec fn hopeful_checks(checks: [Check], start: State, seen: Seen) -> [Check] {
  checks.filter(check => not is_ruled_out(checks, start, seen, check))
}

spec fn is_ruled_out(checks: [Check], start: State, seen: Seen, check: Check) -> Bool {
  is_dead_end(seen, check) and can_reach(passable_checks(checks, seen), start, check.from)
}

// The checks as they'd be graded for a faultless control, so that each has its shortest steps.
pub fn faultless(control: Control) -> List<Graded> {
  grade(control, Map.of(checks_for(control), check => (check.id(), Observation { outcome: :same })))
}
