// Finds the fewest runs that get her to the toy, for hints and for checking each room's par.
import ./run { Move, Run, accepted_run, move_to, plan, runs_alike, runs_from }
import ./scene { Scene }
import ./scene_set { SceneSet, has_all_alike }

part proofs/solver

// Where these moves leave her, or none if one of them is refused or gets the toy.
pub spec fn scene_after(start: Scene, moves: [Move]) -> Scene? {
  last = moves.last() else return start
  taken = try accepted_run(try scene_after(start, moves[..moves.size - 1]), last)
  if taken.gets_toy() { none } else { taken.end() }
}

// The game accepts each of these moves in turn, and the last one gets the toy.
pub spec fn wins(start: Scene, moves: [Move]) -> Bool {
  moves.last() is some(last)
    and scene_after(start, moves[..moves.size - 1]) is some(scene)
    and accepted_run(scene, last) is some(taken)
    and taken.gets_toy()
}

// Unlike a plain list, this has no greatest length, so a proof can always add a move to it.
pub spec data Attempt { moves: List<Move> }

// The moves win, and no fewer would. If there are none, nothing wins.
pub spec fn is_best(start: Scene, solution: List<Move>?) -> Bool {
  (if solution is some(moves) { wins(start, moves) } else { true }) and every attempt: Attempt {
    if wins(start, attempt.moves) { solution is some(best) and best.size <= attempt.moves.size }
  }
}

// Returns none if the toy can't be reached from here at all.
// Only tests call this. The page uses a Solver for its hints, and `survey` for its verdicts.
pub fn shortest_solution(start: Scene) -> List<Move>? {
  claim if result is some(moves) { wins(start, moves) }

  // If there's any way to win, she isn't said to be stuck, and the answer is no longer than it.
  claim every attempt: Attempt {
    if wins(start, attempt.moves) { result is some(best) and best.size <= attempt.moves.size }
  }

  var solver = Solver()
  solver.solve(start)
}

// It remembers the scenes that a failed search went through, so that the next one can skip them.
pub type Solver { dead_ends: SceneSet }
  claim Search { seen: @dead_ends }.has_lost_nothing()

pub fn Solver.new() -> Solver { Solver { dead_ends: SceneSet() } }

pub fn Solver.solve(edit self, start: Scene) -> List<Move>? {
  claim is_best(start, result)

  var search = Search { seen: replace(edit @dead_ends, SceneSet()) }
  solution = search.run(start, Int.max_value())
  if solution is none { @dead_ends = search.seen }
  solution
}

// `scenes` counts the start, and each scene that runs can lead to without getting the toy.
pub data Survey { scenes: Int, solution: List<Move>? }

// Solves a room and counts its scenes in one search, which gives up once it's past `limit`.
pub fn survey(start: Scene, limit: Int) -> Survey {
  claim result.scenes > limit or is_best(start, result.solution)

  var search = Search {}
  solution = search.run(start, limit)
  while search.seen.size <= limit and search.waiting.pop() is some(route) {
    for run in runs_from(route.scene) {
      if run is some(tried) and tried.refusal is none and not tried.gets_toy() {
        search.add(Route { scene: tried.end(), moves: route.moves + [tried.move] })
      }
    }
  }

  Survey { scenes: search.seen.size, solution }
}

data Route { scene: Scene, moves: List<Move> }
data Search { seen: SceneSet = SceneSet(), waiting: List<Route> = [] }

// Searches breadth first, until it finds the toy or has seen more than `limit` scenes. Once it has
// found the toy, what it has yet to explore is left waiting.
fn Search.run(edit self, start: Scene, limit: Int) -> List<Move>? {
  proved require @waiting.is_empty() and @has_lost_nothing()
  claim @seen.size > limit or is_best(start, result)
  claim if @seen.size <= limit and result is none { @waiting.is_empty() and @has_lost_nothing() }

  @add(Route { scene: start, moves: [] })
  spec var depth = 0
  while not @waiting.is_empty() {
    invariant all_lead_from(start, @waiting, depth)

    // Nothing wins in `depth` runs, and each scene that they reach is explored or waiting.
    invariant has_searched(@seen, start, depth) and @has_lost_nothing()

    spec before = self
    routes = replace(edit @waiting, [])
    for done, route in routes {
      invariant every i in 0..done { are_explored(@seen, routes[i].scene) }

      if @seen.size > limit { return none }
      if @explore(start, route) is some(moves) {
        @waiting.extend(routes[done..])
        return moves
      }
    }

    proof one_run_deeper(before, self, start, depth)
    spec depth += 1
  }

  proof nothing_wins(self, start)
  none
}

fn Search.add(edit self, take route: Route) {
  claim @grew_from(old self) and @seen.has(route.scene)
  claim every other in @waiting { other == route or (old @waiting).has(other) }

  if @seen.add(route.scene) { @waiting.push(route) }
}

// Tries each move from the end of a route. Returns the whole way to the toy, if one gets it.
// Only the claims need `start`.
fn Search.explore(edit self, start: Scene, route: Route) -> List<Move>? {
  proved require scene_after(start, route.moves) == route.scene
  proved require all_lead_from(start, @waiting, route.moves.size + 1)
  claim @grew_from(old self) and all_lead_from(start, @waiting, route.moves.size + 1)
  claim if result is some(moves) {
    wins(start, moves) and moves.size == route.moves.size + 1
  } else {
    are_explored(@seen, route.scene)
  }

  for column, run in runs_from(route.scene) {
    tried = run else continue
    move = tried.move
    proof stands_for_all_alike(route.scene, move, tried)
    if tried.refusal is not none { continue }

    moves = route.moves + [move]
    if tried.gets_toy() { return moves }
    spec seen_before = @seen
    @add(Route { scene: tried.end(), moves })
    proof one_more_column(seen_before, @seen, route.scene, move, tried, column)
  }

  proof every_move_has_a_column(@seen, route.scene)
  none
}
