import ./blame { causes_of }
import ./catalog { checks_for }
import ./control { Control, State }
import ./fixtures { fruit, random_answers }
import ./grading { grade }
import ./observation { Outcome }
import ./pattern { Pattern }

test "a workaround is tidied, and counts only if it isn't blank and its key failed" {
  (outcome, needs_mouse) = (each(Outcome.all), each(false, true))
  expect workaround_in(Observation { outcome, workaround: " \t\u{a0}", needs_mouse }) is none
  found = workaround_in(Observation { outcome, workaround: " Press \t Tab. ", needs_mouse })
  if outcome is :same | :also_scrolls {
    expect found is none
  } else {
    expect found == Workaround { text: "Press Tab.", needs_mouse }
  }
}

// The rest is a slow model, which lists every way to a check and shares no code with the search.
type Kind = unanswered | works | by_keys | by_mouse | stuck

fn kind_of(answer: Observation?) -> Kind {
  given = answer else return :unanswered
  if given.outcome is :same | :also_scrolls { return :works }
  if given.workaround.is_blank() { return :stuck }
  if given.needs_mouse { :by_mouse } else { :by_keys }
}

// Each way on from the last of `visited` that repeats no state, as positions in `checks`.
fn ways(checks: [Check], visited: [State], end: State) -> List<List<Int>> {
  here = visited[visited.size - 1]
  if here == end { return [[]] }
  var found = List<List<Int>>()
  for i, check in checks {
    if check.from != here or visited.has(check.to) { continue }
    for rest in ways(checks, visited + [check.to], end) { found.push([Int(i)] + rest) }
  }

  found
}

test "what's reached, by which steps, and what's to blame are as the model has them" (seed: u32) {
  set_time_limit(120s)
  usual = fruit(each(Pattern.all))
  control = Control { ..usual, items: usual.items[..2 + Int(seed % 3)] }
  (checks, seen) = (checks_for(control), random_answers(control, seed))
  kinds = checks.map(check => kind_of(seen.get(check.id())))
  all_ways = checks.map(check => ways(checks, [control.start()], check.from))
  open_ways = all_ways.map(
    ways_there => ways_there.filter(
      way => way.all(at => kinds[at] is :works | :by_keys | :by_mouse)
    )
  )

  blocks = List.filled_by(checks.size, at => kinds[at] == :stuck and not open_ways[at].is_empty())
  is_cut_off = all_ways.map(ways_there => ways_there.all(way => way.any(at => blocks[at])))

  rows = grade(control, seen)
  for i, row in rows {
    best = open_ways[i].min_by(
      way => (
        way.count(at => kinds[at] == :by_mouse),
        way.count(at => kinds[at] != :works),
        way.size,
        way,
      )
    )

    expect row.is_reached() == (best is not none)
    expect (row.standing == :untested) == is_cut_off[i]
    if best is some(way) {
      expect row.sequence() == way.map(at => checks[at]) + [row.check]
    }

    if is_cut_off[i] {
      // On each way there, it's the last check that isn't cut off itself.
      blamed = all_ways[i].filter_map(way => copy way.last_where(at => not is_cut_off[at]))
      causes = causes_of(rows, row.check)
      expect not causes.is_empty() and blamed.all(at => blocks[at])
      for at, check in checks { expect causes.has(check) == blamed.has(at) }
    }
  }
}
