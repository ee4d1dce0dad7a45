// The proofs that an untested check always follows a failure, that an audit can be finished, and
// that the rows show when a list is shut.
part of grading

import ./check { follow_on }
import ./routes { distant_moves_add_nothing, reaches_its_start, reaches_one_further }

// What `grade` has found out about each check by itself.
spec fn are_graded(checks: [Check], start: State, seen: Seen, rows: [Graded]) -> Bool {
  rows.size == checks.size and every i, row in rows {
    is_reached = can_reach(passable_checks(checks, seen), start, row.check.from)
    row.check == checks[i]
      and (row.standing == :untested)
        == not can_reach(hopeful_checks(checks, start, seen), start, row.check.from)
      and match row.standing {
        :answered(observation) => is_reached
          and seen.get(row.check.id()) == observation
          and row.own_workaround == workaround_for(seen, row.check)
        :ready => is_reached and not seen.has(row.check.id())
        :waiting | :untested => not is_reached
      }
  }
}

proof fn untested_follows_failure(checks: [Check], start: State, seen: Seen, rows: [Graded]) {
  require are_graded(checks, start, seen, rows) and follow_on(checks, start)
  claim is_explained(rows)

  spec hopeful = hopeful_checks(checks, start, seen)
  reaches_its_start(hopeful, start)
  prove every row in rows {
    is_blocking(row) or row.standing == :untested or can_reach(hopeful, start, row.check.to)
  } by {
    reaches_one_further(hopeful, start, row.check)
  }
}

proof fn waiting_follows_ready(checks: [Check], start: State, seen: Seen, rows: [Graded]) {
  require are_graded(checks, start, seen, rows)
  claim if rows.any(row => row.standing == :waiting) { rows.any(row => row.standing == :ready) }

  if not rows.any(row => row.standing == :ready) {
    prove every row in rows { row.standing != :waiting } by {
      distant_moves_add_nothing(
        passable_checks(checks, seen),
        hopeful_checks(checks, start, seen),
        start,
        row.check.from,
      )
    }
  }
}

// The answers to the opening keys that can be reached say the same as their rows do.
proof fn rows_show_shut_list(
  checks: [Check],
  start: State,
  seen: Seen,
  rows: [Graded],
  openings: [Check],
) {
  require are_graded(checks, start, seen, rows)
  require openings == checks.filter(
    check => check.goal == :opens and can_reach(passable_checks(checks, seen), start, check.from)
  )

  claim is_list_shut(openings, seen) == opens_by_no_key(rows)

  prove every check in openings {
    any row in rows { row.check == check and row.is_reached() }
  }

  prove every row in rows {
    if row.check.goal == :opens and row.is_reached() { openings.has(row.check) }
  }
}
