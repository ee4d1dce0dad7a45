// Finding a way from one state to another, using only certain checks as its steps.
import ./check { Check, is_true_of, pressed }
import ./control { Control, State }
import ./grading { Seen }
import ./workarounds { Workaround, workaround_for }

// Whether the steps go from `start` to `end`, each beginning where the one before it ended.
pub spec fn leads(steps: [Check], start: State, end: State) -> Bool {
  last = steps.last() else return start == end
  last.to == end and leads(steps[..steps.size - 1], start, last.from)
}

pub spec fn is_route(steps: [Check], moves: [Check], start: State, end: State) -> Bool {
  leads(steps, start, end) and every step in steps { moves.has(step) }
}

// Unlike a plain List, this has no limit on its length, so a route can always take one more step.
spec data Route { steps: [Check] }

pub spec fn can_reach(moves: [Check], start: State, end: State) -> Bool {
  any route: Route { is_route(route.steps, moves, start, end) }
}

pub proof fn more_moves_reach_as_far(few: [Check], many: [Check], start: State, end: State) {
  require every move in few { many.has(move) }
  claim if can_reach(few, start, end) { can_reach(many, start, end) }
}

proof fn reaches_by(route: Route, moves: [Check], start: State, end: State) {
  require is_route(route.steps, moves, start, end)
  claim can_reach(moves, start, end)
}

pub proof fn reaches_its_start(moves: [Check], start: State) {
  claim can_reach(moves, start, start)

  reaches_by(Route { steps: [] }, moves, start, start)
}

pub proof fn reaches_one_further(moves: [Check], start: State, move: Check) {
  claim if moves.has(move) and can_reach(moves, start, move.from) {
    can_reach(moves, start, move.to)
  }

  prove every route: Route {
    if moves.has(move) and is_route(route.steps, moves, start, move.from) {
      can_reach(moves, start, move.to)
    }
  } by {
    reaches_by(Route { steps: route.steps + [move] }, moves, start, move.to)
  }
}

// More moves get no further, unless one of them begins within reach.
pub proof fn distant_moves_add_nothing(few: [Check], many: [Check], start: State, end: State) {
  require every move in many {
    if can_reach(few, start, move.from) { few.has(move) }
  }

  claim if can_reach(many, start, end) { can_reach(few, start, end) }

  prove every route: Route {
    if is_route(route.steps, many, start, end) { can_reach(few, start, end) }
  } by {
    follows_route(few, many, route.steps, start, end)
  }
}

proof fn follows_route(few: [Check], many: [Check], steps: [Check], start: State, end: State) {
  require every move in many {
    if can_reach(few, start, move.from) { few.has(move) }
  }

  require is_route(steps, many, start, end)
  claim can_reach(few, start, end)

  // The start is within reach, and each step that begins within reach ends there too.
  reaches_its_start(few, start)
  if steps.last() is some(last) {
    follows_route(few, many, steps[..steps.size - 1], start, last.from)
    reaches_one_further(few, start, last)
  }
}

// Where the specimen ends up when each step's keys are pressed in turn. This looks only at the
// keys.
pub spec fn replayed(control: Control, steps: [Check]) -> State {
  last = steps.last() else return control.start()
  pressed(control, replayed(control, steps[..steps.size - 1]), last.key, last.times)
}

pub proof fn replays_to_its_end(control: Control, steps: [Check], end: State) {
  require leads(steps, control.start(), end) and every step in steps { is_true_of(control, step) }
  claim replayed(control, steps) == end

  if steps.last() is some(last) {
    replays_to_its_end(control, steps[..steps.size - 1], last.from)
  }
}

data Trail {
  end: State,
  steps: List<Check> = [],
  // Where each step is among the moves.
  positions: List<Int> = [],
  workarounds: Int = 0,
  mouse_workarounds: Int = 0,
}

// Of two trails, the one with the lower rank is the better.
fn Trail.rank(self) -> (Int, Int, Int, List<Int>) {
  (@mouse_workarounds, @workarounds, @steps.size, @positions)
}

fn Trail.extended(self, move: Check, position: Int, workaround: Workaround?) -> Trail {
  Trail {
    end: move.to,
    steps: @steps + [move],
    positions: @positions + [position],
    workarounds: @workarounds + if workaround is none { 0 } else { 1 },
    mouse_workarounds: @mouse_workarounds + if workaround?.needs_mouse == true { 1 } else { 0 },
  }
}

// The route with the fewest of `seen`'s mouse workarounds, then the fewest workarounds, then the
// fewest steps, then the earlier move where they first differ.
pub fn find_route(moves: [Check], start: State, end: State, seen: Seen = Map()) -> List<Check>? {
  claim if result is some(steps) { is_route(steps, moves, start, end) }
  claim (result is not none) == can_reach(moves, start, end)

  // This is Dijkstra's search: the best trail that's open is the best of all to its state.
  var open: List<Trail> = [Trail { end: start }]
  var settled = List<Trail>()
  loop {
    trail = copy (open.min_by(other => other.rank()) else break)
    if trail.end == end { return trail.steps }

    settled.push(trail)
    open.retain(other => other.end != trail.end)
    for position, move in moves {
      if move.from == trail.end and not has_found(settled, move.to) {
        open.push(trail.extended(move, position, workaround_for(seen, move)))
      }
    }
  }

  none
}

fn has_found(trails: [Trail], state: State) -> Bool { trails.any(trail => trail.end == state) }
