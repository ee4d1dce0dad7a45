import ./catalog { checks_for }
import ./check { CheckId }
import ./fixtures { all_same_but, fruit }
import ./graded { Graded }
import ./grading { grade }
import ./observation { Observation, Outcome }
import ./pattern { Pattern }

fn accepted_keys(rows: [Graded]) -> List<Key> {
  rows.filter(row => row.is_accepted()).map(row => row.check.key)
}

test "one tick counts just if its check differs and isn't Essential" {
  control = fruit(each(Pattern.all))
  outcome = each(Outcome.same, Outcome.also_scrolls, Outcome.other)
  for check in checks_for(control) {
    var seen = all_same_but(control, [])
    seen[check.id()] = Observation { outcome, is_acceptable: true }
    accepted = grade(control, seen).filter(row => row.is_accepted()).map(row => row.check)
    expect accepted == if outcome == :same or check.need == :essential { [] } else { [check] }
  }
}

test "a tick counts for nothing while its check can't be reached" {
  control = fruit(:listbox)
  var seen = all_same_but(control, ["Tab moves to the control"])
  seen[CheckId { goal: :to_last, key: :end }] = Observation { outcome: :other, is_acceptable: true }
  expect accepted_keys(grade(control, seen)).is_empty()
  seen[CheckId { goal: :enters, key: :tab }].workaround = "Click it."
  expect accepted_keys(grade(control, seen)) == [:end]
}

test "a selection list's three keys can be accepted just while the keyboard can open it" {
  control = fruit(:select)
  (enter, is_shut) = each(
    (Observation { outcome: :nothing }, true),
    (Observation { outcome: :nothing, is_acceptable: true }, true),
    (Observation { outcome: :half_opens, workaround: "Click one.", needs_mouse: true }, true),
    (Observation { outcome: :half_opens, workaround: "Press Tab." }, false),
    (Observation { outcome: :also_scrolls }, false),
    (Observation { outcome: :same }, false),
  )

  var seen = all_same_but(control, [])
  ticked = Observation { outcome: :nothing, is_acceptable: true }
  seen[CheckId { goal: :opens, key: :enter }] = enter
  seen[CheckId { goal: :opens, key: :space }] = ticked
  seen[CheckId { goal: :opens, key: :down }] = ticked
  seen[CheckId { goal: :opens_at_last, key: :end }] = ticked
  expected: List<Key> = if is_shut { [:end] } else { [:space, :down, :end] }
  expect accepted_keys(grade(control, seen)) == expected
}
