// Finding a way from one state to another, using only certain checks as its steps.
import ./check { Check, is_true_of, pressed }
import ./control { Control, State }
import ./observation { Seen }
import ./workarounds { Workaround, workaround_for }

// Whether the steps go from `start` to `end`, each beginning where the one before it ended.
pub spec fn leads(steps: [Check], start: State, end: State) -> Bool {
  last = steps.last() else return start == end
  last.to == end and leads(steps[..steps.size - 1], start, last.from)
}

pub spec fn is_route(steps: [Check], moves: [Check], start: State, end: State) -> Bool {
  leads(steps, start, end) and every step in steps { moves.has(step) }
}

// Unlike a plain List, this has no limit on its length, so a route can always take one more step.
spec data Route { steps: [Check] }

pub spec fn can_reach(moves: [Check], start: State, end: State) -> Bool {
  any route: Route { is_route(route.steps, moves, start, end) }
}

pub proof fn more_moves_reach_as_far(few: [Check], many: [Check], start: State, end: State) {
  require every move in few { many.has(move) }
  claim if can_reach(few, start, end) { can_reach(many, start, end) }
}

proof fn reaches_by(route: Route, moves: [Check], start: State, end: State) {
  require is_route(route.steps, moves, start, end)
  claim can_reach(moves, start, end)
}

pub proof fn reaches_its_start(moves: [Check], start: State) {
  claim can_reach(moves, start, start)

  reaches_by(Route { steps: [] }, moves, start, start)
}

pub proof fn reaches_one_further(moves: [Check], start: State, move: Check) {
  claim if moves.has(move) and can_reach(moves, start, move.from) {
    can_reach(moves, start, move.to)
  }

  prove every route: Route {
    if moves.has(move) and is_route(route.steps, moves, start, move.from) {
      can_reach(moves, start, move.to)
    }
  } by {
    reaches_by(Route { steps: route.steps + [move] }, moves, start, move.to)
  }
}

pub proof fn reaches_each_step(steps: [Check], moves: [Check], start: State, end: State) {
  require is_route(steps, moves, start, end)
  claim every step in steps { can_reach(moves, start, step.from) }

  if steps.last() is some(last) {
    reaches_each_step(steps[..steps.size - 1], moves, start, last.from)
  }
}

// More moves get no further, unless one of them begins within reach.
pub proof fn distant_moves_add_nothing(few: [Check], many: [Check], start: State, end: State) {
  require every move in many {
    if can_reach(few, start, move.from) { few.has(move) }
  }

  claim if can_reach(many, start, end) { can_reach(few, start, end) }

  prove every route: Route {
    if is_route(route.steps, many, start, end) { can_reach(few, start, end) }
  } by {
    follows_route(few, many, route.steps, start, end)
  }
}

proof fn follows_route(few: [Check], many: [Check], steps: [Check], start: State, end: State) {
  require every move in many {
    if can_reach(few, start, move.from) { few.has(move) }
  }

  require is_route(steps, many, start, end)
  claim can_reach(few, start, end)

  // The start is within reach, and each step that begins within reach ends there too.
  reaches_its_start(few, start)
  if steps.last() is some(last) {
    follows_route(few, many, steps[..steps.size - 1], start, last.from)
    reaches_one_further(few, start, last)
  }
}

// Where the specimen ends up when each step's keys are pressed in turn. This looks only at the
// keys.
pub spec fn replayed(control: Control, steps: [Check]) -> State {
  last = steps.last() else return control.start()
  pressed(control, replayed(control, steps[..steps.size - 1]), last.key, last.times)
}

pub proof fn replays_to_its_end(control: Control, steps: [Check], end: State) {
  require leads(steps, control.start(), end) and every step in steps { is_true_of(control, step) }
  claim replayed(control, steps) == end

  if steps.last() is some(last) {
    replays_to_its_end(control, steps[..steps.size - 1], last.from)
  }
}

data Trail {
  end: State,
  steps: List<Check> = [],
  // Where each step is among the moves.
  positions: List<Int> = [],
  workarounds: Int = 0,
  mouse_workarounds: Int = 0,
}

fn Trail.cost(self) -> (Int, Int, Int) { (@mouse_workarounds, @workarounds, @steps.size) }

fn Trail.extended(self, move: Check, position: Int, workaround: Workaround?) -> Trail {
  Trail {
    end: move.to,
    steps: @steps + [move],
    positions: @positions + [position],
    workarounds: @workarounds + if workaround is none { 0 } else { 1 },
    mouse_workarounds: @mouse_workarounds + if workaround?.needs_mouse == true { 1 } else { 0 },
  }
}

// The mouse workarounds, all the workarounds, and the steps.
pub spec fn cost_of(seen: Seen, steps: [Check]) -> (Int, Int, Int) {
  (
    steps.count(step => workaround_for(seen, step)?.needs_mouse == true),
    steps.count(step => workaround_for(seen, step) is not none),
    steps.size,
  )
}

pub spec fn is_cheapest(
  steps: [Check],
  moves: [Check],
  start: State,
  end: State,
  seen: Seen,
) -> Bool {
  every other: Route {
    if is_route(other.steps, moves, start, end) {
      cost_of(seen, steps) <= cost_of(seen, other.steps)
    }
  }
}

// If some of the moves get there with no workaround, the cheapest route has none.
pub proof fn cheapest_is_plain(
  steps: [Check],
  plain: [Check],
  moves: [Check],
  start: State,
  end: State,
  seen: Seen,
) {
  require is_cheapest(steps, moves, start, end, seen) and can_reach(plain, start, end)
  require every move in plain { moves.has(move) and workaround_for(seen, move) is none }
  claim every step in steps { workaround_for(seen, step) is none }

  prove every route: Route {
    if is_route(route.steps, plain, start, end) { cost_of(seen, steps).1 == 0 }
  } by {
    prove cost_of(seen, route.steps).0 == 0 and cost_of(seen, route.steps).1 == 0
  }
}

// The route with the fewest of `seen`'s mouse workarounds, then the fewest workarounds, then the
// fewest steps, then the earlier move where they first differ.
pub fn find_route(moves: [Check], start: State, end: State, seen: Seen) -> List<Check>? {
  claim if result is some(steps) { is_route(steps, moves, start, end) }
  claim if result is some(steps) { is_cheapest(steps, moves, start, end, seen) }
  claim (result is not none) == can_reach(moves, start, end)

  // This is Dijkstra's search: the best trail that's open is the best of all to its state.
  var open: List<Trail> = [Trail { end: start }]
  var settled = List<Trail>()
  loop {
    invariant is_searching(open, settled, moves, start, seen) and not has_found(settled, end)

    prove every route: Route {
      every state: State {
        if is_route(route.steps, moves, start, state) and not has_found(settled, state) {
          any other in open { cost_of(seen, other.steps) <= cost_of(seen, route.steps) }
        }
      }
    } by {
      passes_an_open_trail(open, settled, moves, start, seen, route.steps, state)
    }

    trail = best_of(open) else return none

    // Any other route to its state passes an open trail, and so costs at least as much.
    prove is_cheapest(trail.steps, moves, start, trail.end, seen)
    if trail.end == end { return trail.steps }
    settle(edit open, edit settled, trail, moves, start, seen)
  }
}

// Answers only decide which route is best, and not whether there is one, so this needs none.
pub fn has_route(moves: [Check], start: State, end: State) -> Bool {
  claim result == can_reach(moves, start, end)

  find_route(moves, start, end, Map()) is not none
}

fn best_of(trails: [Trail]) -> Trail? {
  claim (result is none) == trails.is_empty()
  claim if result is some(best) {
    trails.has(best) and every other in trails { best.cost() <= other.cost() }
  }

  copy trails.min_by(trail => (trail.cost(), trail.positions))
}

// Takes `trail` as the way to its state, and opens a trail for each move on to an unsettled one.
fn settle(
  edit open: List<Trail>,
  edit settled: List<Trail>,
  trail: Trail,
  moves: [Check],
  start: State,
  seen: Seen,
) {
  proved require is_searching(open, settled, moves, start, seen) and open.has(trail)
  proved require is_cheapest(trail.steps, moves, start, trail.end, seen)
  claim is_searching(open, settled, moves, start, seen) and settled == old settled + [trail]

  settled.push(trail)
  open.retain(other => other.end != trail.end)
  spec kept = open
  for position, move in moves {
    invariant are_open(open, settled, moves, start, seen)
      and every other in kept { open.has(other) }
    invariant is_explored(open, settled, moves[..position], trail)

    if move.from == trail.end and not has_found(settled, move.to) {
      open.push(trail.extended(move, position, workaround_for(seen, move)))
    }
  }
}

fn has_found(trails: [Trail], state: State) -> Bool { trails.any(trail => trail.end == state) }

// Each open trail is a real route to a state that isn't settled, and knows what it costs.
spec fn are_open(
  open: [Trail],
  settled: [Trail],
  moves: [Check],
  start: State,
  seen: Seen,
) -> Bool {
  every trail in open {
    is_route(trail.steps, moves, start, trail.end)
      and trail.cost() == cost_of(seen, trail.steps)
      and not has_found(settled, trail.end)
  }
}

// Every move on from the trail leads to a settled state, or is the end of an open trail.
spec fn is_explored(open: [Trail], settled: [Trail], moves: [Check], trail: Trail) -> Bool {
  every move in moves {
    if move.from == trail.end and not has_found(settled, move.to) {
      any next in open { next.end == move.to and next.steps == trail.steps + [move] }
    }
  }
}

spec fn is_searching(
  open: [Trail],
  settled: [Trail],
  moves: [Check],
  start: State,
  seen: Seen,
) -> Bool {
  are_open(open, settled, moves, start, seen)
    and (has_found(settled, start)
      or open.any(trail => trail.end == start and trail.steps.is_empty()))
    and every trail in settled {
      is_cheapest(trail.steps, moves, start, trail.end, seen)
        and is_explored(open, settled, moves, trail)
    }
}

// A route that leaves the settled states costs at least as much as some open trail.
proof fn passes_an_open_trail(
  open: [Trail],
  settled: [Trail],
  moves: [Check],
  start: State,
  seen: Seen,
  steps: [Check],
  end: State,
) {
  require is_searching(open, settled, moves, start, seen)
  require is_route(steps, moves, start, end) and not has_found(settled, end)
  claim any trail in open { cost_of(seen, trail.steps) <= cost_of(seen, steps) }

  if steps.last() is some(last) {
    spec before = Route { steps: steps[..steps.size - 1] }
    prove is_route(before.steps, moves, start, last.from) and steps == before.steps + [last]
    if settled.first_where(trail => trail.end == last.from) is some(best) {
      prove cost_of(seen, best.steps) <= cost_of(seen, before.steps)
      prove cost_of(seen, best.steps + [last]) <= cost_of(seen, steps)
    } else {
      passes_an_open_trail(open, settled, moves, start, seen, before.steps, last.from)
    }
  }
}
