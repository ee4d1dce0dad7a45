import ./catalog { checks_for }
import ./check { CheckId, Need }
import ./fixtures { all_same_but, fruit }
import ./grading { grade }
import ./keys { Key }
import ./observation { Outcome }
import ./pattern { Pattern }

fn report_with_failures(pattern: Pattern, failures: [Str]) -> Report {
  Report(fruit(pattern), grade(fruit(pattern), all_same_but(fruit(pattern), failures)))
}

test "the most serious difference comes first, and an untested check points to its number" {
  report = report_with_failures(:action_menu, [
    "Space opens the list at its first item",
    "Down Arrow moves to the next item",
  ])
  expect report.findings.map(finding => (finding.number, finding.row.check.key))
    == [(1, :down), (2, :space)]
  expect report.findings[0].consequences == ["It left 4 checks untested."]
  expect report.findings[1].consequences == ["Enter and Down Arrow do work here."]
  expect report.untested.all(
    entry => entry.reason() == "Couldn't be reached, because of difference 1."
  )
  expect report.statuses().map(status => report.count(status)) == [14, 2, 4, 0]
}

test "a failure that's behind another is untested, and isn't a finding" {
  report = report_with_failures(:listbox, [
    "Down Arrow moves to the next item",
    "Up Arrow moves to the previous item",
  ])
  expect report.findings.size == 1
  expect report.untested.map(entry => entry.check.goal) == [:previous, :visits_all]
}

test "a note takes the place of “Something else happens”, unless it's blank" {
  (note, actual) = each((" It  reloads. ", "It reloads."), (" ", "Something else happens."))
  var seen = all_same_but(fruit(:links), [])
  seen[CheckId { goal: :closes, key: :escape }] = Observation { outcome: :other, note }
  report = Report(fruit(:links), grade(fruit(:links), seen))
  expect report.findings[0].account.actual == actual and report.findings[0].account.note == ""
}

test "a selection list's three keys are Essential just when each is answered and doesn't open it" {
  control = fruit(:select)
  answers = Outcome.all.map(outcome => some(outcome)) + [none]
  given = [(Key.enter, each(answers)), (Key.space, each(answers)), (Key.down, each(answers))]
  var seen = all_same_but(control, [])
  for (key, answer) in given {
    id = CheckId { goal: :opens, key }
    if answer is some(outcome) {
      seen[id] = Observation { outcome }
    } else {
      _ = seen.swap_remove(id)
    }
  }

  is_shut = given.all(((_, answer)) => answer is not none | some(:same | :also_scrolls))
  for finding in Report(control, grade(control, seen)).findings {
    expect finding.row.reported_need() == if is_shut { :essential } else { :important }
    expect finding.consequences.any(sentence => sentence.contains("all fail here")) == is_shut
  }
}

test "they stay Important just when one of the three half opens it, with a workaround by keyboard" {
  control = fruit(:select)
  var seen = all_same_but(control, [
    "Enter opens the list",
    "Space opens the list",
    "Down Arrow opens the list",
  ])

  check = each(checks_for(control).filter(other => other.to.is_open and not other.from.is_open))
  outcome = each(Outcome.half_opens, Outcome.wrong_focus)
  (workaround, needs_mouse) = (each(" ", "Press Tab."), each(false, true))
  seen[check.id()] = Observation { outcome, workaround, needs_mouse }
  is_way_in =
    check.goal == :opens and outcome == :half_opens and workaround != " " and not needs_mouse

  findings = Report(control, grade(control, seen)).findings
  expect findings
      .filter(finding => finding.row.check.goal == :opens)
      .map(finding => finding.row.reported_need())
    == List<Need>.filled(3, if is_way_in { :important } else { :essential })
}
