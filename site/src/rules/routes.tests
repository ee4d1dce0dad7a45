import ./catalog { checks_for }
import ./fixtures { fruit }
import ./pattern { Pattern }

test "every check can be reached, using only the checks that are asked before it" {
  control = fruit(each(Pattern.all))
  checks = checks_for(control)
  for i, check in checks { expect has_route(checks[..i], control.start(), check.from) }
}

test "a route takes as few steps as it can, and goes round a move that's missing" {
  control = fruit(:action_menu)
  checks = checks_for(control)
  last_item = State { focus: :item(3), is_open: true }
  shortest = try find_route(checks, control.start(), last_item, Map())
  expect shortest.map(step => step.key) == [:tab, :up]

  without_up = checks.filter(check => check.key != :up)
  route = try find_route(without_up, control.start(), last_item, Map())
  expect route.map(step => step.key) == [:tab, :enter, :end]
  expect not has_route(checks[1..], control.start(), last_item)
}
