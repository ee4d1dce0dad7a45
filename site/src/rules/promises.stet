// The rules about a report, proved of the whole way from the auditor's answers to it.
import ./blame { has_an_earlier_cause, is_cause }
import ./catalog { checks_for }
import ./check { Check }
import ./checklist { has_list_to_open }
import ./control { Control }
import ./graded { Graded, checks_on, is_failure }
import ./grading { grade }
import ./importance { fails_to_open, opens_by_no_key }
import ./observation { Seen, has_worked }
import ./report { Report, Untested, aside_for, tells_of }
import ./routes {
  can_reach, cheapest_is_plain, more_moves_reach_as_far, reaches_each_step, reaches_one_further,
  replayed,
}
import ./typed_text { single_line }
import ./wording
import ./workarounds { passable_checks, workaround_for }

pub proof fn findings_are_reproducible(control: Control, seen: Seen) {
  spec report = Report(control, grade(control, seen))
  claim every finding in report.findings {
    steps = finding.row.sequence()
    steps.last() == finding.row.check and replayed(control, steps) == finding.row.check.to
  }

  // The client is never told of a fault that the auditor didn't see, or in other words than theirs.
  claim every finding in report.findings {
    seen.get(finding.row.check.id()) is some(observation)
      and observation.outcome != :same
      and tells_of(control, finding.row.check, finding.account, observation)
  }
}

// The client is never sent through a failed key without the auditor's way past it, and the number
// of that key's own difference unless it's accepted. No other step has a line under it.
pub proof fn failed_steps_give_their_workaround(control: Control, seen: Seen) {
  spec rows = grade(control, seen)
  spec report = Report(control, rows)
  spec findings = report.findings
  claim every finding in findings {
    finding.account.workaround == workaround_for(seen, finding.row.check)
  }

  claim every finding in findings {
    every step in finding.row.way {
      if has_worked(seen, step.check) {
        aside_for(step, findings) is none
      } else {
        is_way_past(seen, report, step.check, aside_for(step, findings))
      }
    }
  }

  // Each step is a check that was reached, so one that failed is a difference or accepted.
  spec passable = passable_checks(checks_for(control), seen)
  prove every check in checks_for(control) {
    any row in rows { row.check == check }
  }

  prove every row in rows {
    every step in row.way {
      has_worked(seen, step.check) or any other in rows {
        other.check == step.check and other.status() is :different | :accepted
      }
    }
  } by {
    reaches_each_step(checks_on(row.way), passable, control.start(), row.check.from)
    prove checks_on(row.way).has(step.check)
    prove passable.has(step.check) and can_reach(passable, control.start(), step.check.from)
    prove checks_for(control).has(step.check)
    prove any other in rows { other.check == step.check and other.is_reached() }
  }

  prove every finding in findings { rows.has(finding.row) }
  prove every row in rows {
    every step in row.way {
      has_worked(seen, step.check)
        or findings.any(failure => failure.row.check == step.check)
        or report.accepted.any(entry => entry.row.check == step.check)
    }
  }
}

// The line has the auditor's workaround for the step, and the number of the step's own difference.
// Only an accepted step has no number.
spec fn is_way_past(seen: Seen, report: Report, step: Check, line: Text?) -> Bool {
  given = workaround_for(seen, step) else return false
  if report.findings.all(failure => failure.row.check != step) {
    return line == wording.aside(given) and report.accepted.any(entry => entry.row.check == step)
  }

  any failure in report.findings {
    failure.row.check == step and line == wording.aside(given, difference: failure.number)
  }
}

// Nobody is given a workaround on the way to a check that keys which worked would get to.
pub proof fn workarounds_are_a_last_resort(control: Control, seen: Seen) {
  spec rows = grade(control, seen)
  spec working = checks_for(control).filter(check => has_worked(seen, check))
  claim every row in rows {
    if can_reach(working, control.start(), row.check.from) { is_reached_by_keys(seen, row) }
  }

  spec passable = passable_checks(checks_for(control), seen)
  prove every row in rows {
    if can_reach(working, control.start(), row.check.from) { is_reached_by_keys(seen, row) }
  } by {
    more_moves_reach_as_far(working, passable, control.start(), row.check.from)
    cheapest_is_plain(checks_on(row.way), working, passable, control.start(), row.check.from, seen)
  }
}

spec fn is_reached_by_keys(seen: Seen, row: Graded) -> Bool {
  row.is_reached()
    and every step in row.way { step.workaround is none and has_worked(seen, step.check) }
}

pub proof fn untested_checks_name_a_cause(control: Control, seen: Seen) {
  spec rows = grade(control, seen)
  spec report = Report(control, rows)
  claim every entry in report.untested { has_a_cause(entry) }

  prove every entry in report.untested { has_a_cause(entry) } by {
    if rows.find_where(row => row.standing == :untested and row.check == entry.check) is some(at) {
      has_an_earlier_cause(rows, at)
      prove every row in rows {
        if is_cause(rows, row, entry.check) { has_a_cause(entry) }
      } by {
        prove row.status() == :accepted
          or report.findings.any(finding => finding.row.check == row.check)
        if row.status() == :accepted {
          prove entry.accepted_causes.has(row.check)
        } else {
          prove not entry.causes.is_empty()
        }
      }
    }
  }
}

spec fn has_a_cause(entry: Untested) -> Bool {
  not entry.causes.is_empty() or not entry.accepted_causes.is_empty()
}

// The check's key was tried in the client's version, and opened its list. If it left no item with
// the focus, the keyboard could get to one.
spec fn has_opened(row: Graded) -> Bool {
  not row.check.from.is_open
    and row.check.to.is_open
    and (row.observation()?.outcome is some(:same | :also_scrolls) or is_finished_by_keyboard(row))
}

spec fn is_finished_by_keyboard(row: Graded) -> Bool {
  row.standing is :answered(given)
    and given.outcome == :half_opens
    and not single_line(given.workaround).is_empty()
    and not given.needs_mouse
}

// The client is never left to think that a list which no key opens can wait.
pub proof fn a_shut_list_is_essential(control: Control, seen: Seen) {
  require has_list_to_open(control)

  spec rows = grade(control, seen)
  claim if rows.all(row => row.status() != :unanswered and not has_opened(row)) {
    any finding in Report(control, rows).findings { finding.row.reported_need() == :essential }
  }

  // Either the way in differs, which is Essential, or it works and the keys that open the list have
  // been reached and failed.
  spec passable = passable_checks(checks_for(control), seen)
  reaches_one_further(passable, control.start(), rows[0].check)
  if rows.all(row => row.status() != :unanswered and not has_opened(row)) {
    prove rows[0].standing is :answered(_)
    if rows[0].status() == :same {
      prove has_worked(seen, rows[0].check)
      prove every row in rows {
        if row.check.from == rows[0].check.to and row.check.to.is_open { is_failure(row) }
      }

      prove every check in checks_for(control) {
        any row in rows { row.check == check }
      }

      prove if control.pattern == :select {
        every row in rows {
          not (row.check.goal == :opens and is_finished_by_keyboard(row))
        }
      }

      prove any row in rows {
        row.status() == :different and row.reported_need() == :essential
      }
    } else {
      prove rows[0].status() == :different and rows[0].reported_need() == :essential
    }
  }
}

// A difference is as important as its check, except for a selection list's three opening keys, once
// they've all failed, and none half opens it with a workaround that needs no mouse.
pub proof fn nothing_else_is_raised(control: Control, seen: Seen) {
  spec rows = grade(control, seen)
  spec is_shut = control.pattern == :select
    and fails_to_open(rows, :enter)
    and fails_to_open(rows, :space)
    and fails_to_open(rows, :down)
    and not rows.any(row => row.check.goal == :opens and is_finished_by_keyboard(row))
  claim every finding in Report(control, rows).findings {
    is_opening_key =
      finding.row.check.goal == :opens and finding.row.check.key is :enter | :space | :down
    finding.row.reported_need()
      == if is_shut and is_opening_key { :essential } else { finding.row.check.need }
  }

  // None of the three is accepted then, whatever is ticked.
  claim every entry in Report(control, rows).accepted {
    not (is_shut and entry.row.check.goal == :opens)
  }

  prove every row in rows {
    if row.check.goal == :opens {
      row.check.key is :enter | :space or (row.check.key == :down and control.pattern == :select)
    }
  }

  prove every row in rows {
    is_finished_by_keyboard(row)
      == (row.observation()?.outcome == :half_opens and row.own_workaround?.needs_mouse == false)
  }

  prove opens_by_no_key(rows) == is_shut
}

// The client is never told that something is acceptable unless the auditor ticked that answer, nor
// if it's Essential.
pub proof fn only_ticked_answers_are_accepted(control: Control, seen: Seen) {
  spec rows = grade(control, seen)
  spec report = Report(control, rows)
  claim every row in rows {
    (row.status() == :accepted)
      == (row.is_reached()
        and seen.get(row.check.id()) is some(given)
        and given.outcome != :same
        and given.is_acceptable
        and row.reported_need() != :essential)
  }

  claim every entry in report.accepted {
    entry.row.check.need != :essential
      and seen.get(entry.row.check.id()) is some(given)
      and given.outcome != :same
      and given.is_acceptable
      and tells_of(control, entry.row.check, entry.account, given)
      and entry.account.workaround == workaround_for(seen, entry.row.check)
  }
}

// Nothing that the auditor saw go wrong is kept from the client, or is both accepted and a failure.
pub proof fn accepting_hides_nothing(control: Control, seen: Seen) {
  spec rows = grade(control, seen)
  spec report = Report(control, rows)
  claim every row in rows {
    if row.is_reached() and seen.get(row.check.id()) is some(given) and given.outcome != :same {
      report.findings.any(finding => finding.row.check == row.check)
        != report.accepted.any(entry => entry.row.check == row.check)
    }
  }
}
