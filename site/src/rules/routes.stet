// Finding a way from one state to another, using only certain checks as its steps.
import ./check { Check, is_true_of, pressed }
import ./control { Control, State }

// Whether the steps go from `start` to `end`, each beginning where the one before it ended.
pub spec fn leads(steps: [Check], start: State, end: State) -> Bool {
  last = steps.last() else return start == end
  last.to == end and leads(steps[..steps.size - 1], start, last.from)
}

pub spec fn is_route(steps: [Check], moves: [Check], start: State, end: State) -> Bool {
  leads(steps, start, end) and every step in steps { moves.has(step) }
}

// Unlike a plain List, this has no limit on its length, so a route can always take one more step.
spec data Route { steps: [Check] }

pub spec fn can_reach(moves: [Check], start: State, end: State) -> Bool {
  any route: Route { is_route(route.steps, moves, start, end) }
}

pub proof fn more_moves_reach_as_far(few: [Check], many: [Check], start: State, end: State) {
  require every move in few { many.has(move) }
  claim if can_reach(few, start, end) { can_reach(many, start, end) }
}

proof fn reaches_by(route: Route, moves: [Check], start: State, end: State) {
  require is_route(route.steps, moves, start, end)
  claim can_reach(moves, start, end)
}

pub proof fn reaches_its_start(moves: [Check], start: State) {
  claim can_reach(moves, start, start)

  reaches_by(Route { steps: [] }, moves, start, start)
}

pub proof fn reaches_one_further(moves: [Check], start: State, move: Check) {
  claim if moves.has(move) and can_reach(moves, start, move.from) {
    can_reach(moves, start, move.to)
  }

  prove every route: Route {
    if moves.has(move) and is_route(route.steps, moves, start, move.from) {
      can_reach(moves, start, move.to)
    }
  } by {
    reaches_by(Route { steps: route.steps + [move] }, moves, start, move.to)
  }
}

// More moves get no further, unless one of them begins within reach.
pub proof fn distant_moves_add_nothing(few: [Check], many: [Check], start: State, end: State) {
  require every move in many {
    if can_reach(few, start, move.from) { few.has(move) }
  }

  claim if can_reach(many, start, end) { can_reach(few, start, end) }

  prove every route: Route {
    if is_route(route.steps, many, start, end) { can_reach(few, start, end) }
  } by {
    follows_route(few, many, route.steps, start, end)
  }
}

proof fn follows_route(few: [Check], many: [Check], steps: [Check], start: State, end: State) {
  require every move in many {
    if can_reach(few, start, move.from) { few.has(move) }
  }

  require is_route(steps, many, start, end)
  claim can_reach(few, start, end)

  // The start is within reach, and each step that begins within reach ends there too.
  reaches_its_start(few, start)
  if steps.last() is some(last) {
    follows_route(few, many, steps[..steps.size - 1], start, last.from)
    reaches_one_further(few, start, last)
  }
}

// Where the specimen ends up when each step's keys are pressed in turn. This looks only at the
// keys.
pub spec fn replayed(control: Control, steps: [Check]) -> State {
  last = steps.last() else return control.start()
  pressed(control, replayed(control, steps[..steps.size - 1]), last.key, last.times)
}

pub proof fn replays_to_its_end(control: Control, steps: [Check], end: State) {
  require leads(steps, control.start(), end) and every step in steps { is_true_of(control, step) }
  claim replayed(control, steps) == end

  if steps.last() is some(last) {
    replays_to_its_end(control, steps[..steps.size - 1], last.from)
  }
}

data Trail { steps: List<Check>, end: State }

// The search is breadth first, so the route has as few steps as it can.
pub fn find_route(moves: [Check], start: State, end: State) -> List<Check>? {
  claim if result is some(steps) { is_route(steps, moves, start, end) }
  claim (result is not none) == can_reach(moves, start, end)

  var trails: List<Trail> = [Trail { steps: [], end: start }]
  var explored: Size = 0
  while explored < trails.size {
    // Each trail is a real route.
    invariant every trail in trails { is_route(trail.steps, moves, start, trail.end) }

    // Those that are done aren't the answer, and every move on from them has been found.
    invariant every i in 0..explored {
      trails[i].end != end and is_explored(trails, moves, trails[i].end)
    }

    trail = copy trails[explored]
    if trail.end == end { return trail.steps }

    branch_out(edit trails, trail, moves, start)
    explored += 1
  }

  prove every route: Route { not is_route(route.steps, moves, start, end) } by {
    stays_within(trails, moves, route.steps, start, end)
  }

  none
}

// Adds a trail for each new state that's one move on from `trail`.
fn branch_out(edit trails: List<Trail>, trail: Trail, moves: [Check], start: State) {
  proved require is_route(trail.steps, moves, start, trail.end)
  proved require every other in trails { is_route(other.steps, moves, start, other.end) }
  claim every other in trails { is_route(other.steps, moves, start, other.end) }
  claim trails.size >= old trails.size
    and every i in 0..old trails.size { trails[i] == (old trails)[i] }
  claim is_explored(trails, moves, trail.end)

  for move in moves {
    if move.from == trail.end and not has_found(trails, move.to) {
      trails.push(Trail { steps: trail.steps + [move], end: move.to })
    }
  }
}

fn has_found(trails: [Trail], state: State) -> Bool { trails.any(trail => trail.end == state) }

spec fn is_explored(trails: [Trail], moves: [Check], state: State) -> Bool {
  every move in moves {
    if move.from == state { has_found(trails, move.to) }
  }
}

// Once every state that's been found is explored, no route can get anywhere else.
proof fn stays_within(trails: [Trail], moves: [Check], steps: [Check], start: State, end: State) {
  require has_found(trails, start)
    and every trail in trails { is_explored(trails, moves, trail.end) }
  claim if is_route(steps, moves, start, end) { has_found(trails, end) }

  if steps.last() is some(last) {
    stays_within(trails, moves, steps[..steps.size - 1], start, last.from)
  }
}
