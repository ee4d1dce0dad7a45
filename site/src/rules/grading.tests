import ./behavior { press }
import ./blame { blocked_by, causes_of }
import ./check { CheckId }
import ./fixtures { all_same_but, fruit }
import ./pattern { Pattern }

fn untested(rows: [Graded]) -> List<Text> {
  rows.filter(row => row.standing == :untested).map(row => row.check.title())
}

fn row_titled(rows: [Graded], title: Str) -> Graded {
  rows.first_where(row => row.check.title() == title) else panic("no check has this title")
}

test "at first only the way in is ready, and nothing is untested" {
  rows = grade(fruit(each(Pattern.all)), Map())
  expect rows[0].standing == :ready and rows[1..].all(row => row.standing == :waiting)
}

test "a control that can't be focused leaves every other check untested" {
  control = fruit(each(Pattern.all))
  rows = grade(control, all_same_but(control, ["Tab moves to the control"]))
  expect rows[1..].all(row => row.standing == :untested)
  expect rows[1..].all(row => causes_of(rows, row.check) == [rows[0].check])
}

test "the steps go round a key that failed, if another does the same job" {
  control = fruit(:action_menu)
  rows = grade(control, all_same_but(control, ["Enter opens the list at its first item"]))
  expect untested(rows).is_empty()
  steps = row_titled(rows, "Enter runs the command").sequence()
  expect steps.map(step => step.key) == [:tab, :space, :down, :enter]
}

test "only the checks behind a failure are untested, and only it is blamed" {
  control = fruit(:action_menu)
  rows = grade(control, all_same_but(control, [
    "Down Arrow moves to the next item",
    "Escape closes the list",
  ]))
  expect untested(rows) == [
    "Up Arrow moves to the previous item",
    "Down Arrow goes on through to the last item",
    "Enter runs the command",
    "Space runs the command",
  ]

  causes = causes_of(rows, row_titled(rows, "Enter runs the command").check)
  expect causes.map(check => check.title()) == ["Down Arrow moves to the next item"]
}

test "a key that also scrolls the page is a difference, but blocks nothing" {
  control = fruit(:listbox)
  var seen = all_same_but(control, [])
  seen[CheckId { goal: :next, key: :down }] = Observation { outcome: :also_scrolls }
  expect untested(grade(control, seen)).is_empty()
}

// The states that a person could get to by pressing these checks' keys in the specimen.
fn states_reached(control: Control, checks: [Check]) -> List<State> {
  var states: List<State> = [control.start()]
  for _ in checks {
    for check in checks {
      var state = copy check.from
      for _ in 0..check.times { state = press(control, state, check.key) }
      if states.has(check.from) and not states.has(state) { states.push(state) }
    }
  }

  states
}

type Answer = works | breaks | skipped

test "any answers are graded as a plain model grades them" (
  pattern: Pattern,
  answers: List<Answer>,
) {
  control = fruit(pattern)
  checks = checks_for(control)

  // The answers are given from the last check back, since most random ones would fail the first.
  var seen = all_same_but(control, [])
  for i, answer in answers[..min(answers.size, checks.size)] {
    id = checks[checks.size - 1 - i].id()
    if answer == :breaks { seen[id] = Observation { outcome: :wrong_focus } }
    if answer == :skipped { _ = seen.swap_remove(id) }
  }

  reached = states_reached(control, checks.filter(check => seen.get(check.id())?.outcome == :same))
  possible = states_reached(
    control,
    checks.filter(
      check => seen.get(check.id())?.outcome != :wrong_focus or not reached.has(check.from)
    ),
  )

  rows = grade(control, seen)
  for row in rows {
    expect (row.standing is :answered(_) | :ready) == reached.has(row.check.from)
    expect (row.standing == :untested) == not possible.has(row.check.from)
    if row.standing == :untested { expect not causes_of(rows, row.check).is_empty() }
    if row.standing == :waiting { expect rows.any(other => other.standing == :ready) }
  }
}

test "after any two failures, a cause is named just when mending it would let a check be tried" {
  control = Control { pattern: each(Pattern.all), name: "Any", items: ["Ash", "Birch", "Elm"] }
  checks = checks_for(control)
  for i, first in checks {
    for second in checks[i..] {
      rows = grade(control, all_same_but(control, [first.title(), second.title()]))
      others = checks.filter(check => check != first and check != second)
      cut_off = rows.filter(row => row.standing == :untested).map(row => row.check)
      for failure in rows.filter(row => row.status() == :different).map(row => row.check) {
        opened = states_reached(control, others + cut_off + [failure])
        expect blocked_by(rows, failure).map(row => row.check)
          == cut_off.filter(check => opened.has(check.from))
      }
    }
  }
}
