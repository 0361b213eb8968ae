// Finds the fewest runs that get her to the toy, for hints and for checking each room's par.
import ./furniture { Piece }
import ./grid { Cell }
import ./run { Move, Run, accepted_run, move_to, plan, runs_alike, runs_from }
import ./scene { Scene }

part proofs/solver

// Where these moves leave her, or none if one of them is refused or gets the toy.
pub spec fn scene_after(start: Scene, moves: [Move]) -> Scene? {
  last = moves.last() else return start
  taken = try accepted_run(try scene_after(start, moves[..moves.size - 1]), last)
  if taken.gets_toy() { none } else { taken.end() }
}

// The game accepts each of these moves in turn, and the last one gets the toy.
pub spec fn wins(start: Scene, moves: [Move]) -> Bool {
  moves.last() is some(last)
    and scene_after(start, moves[..moves.size - 1]) is some(scene)
    and accepted_run(scene, last) is some(taken)
    and taken.gets_toy()
}

// Unlike a plain list, this has no greatest length, so a proof can always add a move to it.
pub spec data Attempt { moves: List<Move> }

// Returns none if the toy can't be reached from here at all.
// The page waits for this, so a room with too many scenes can't be played.
pub fn shortest_solution(start: Scene) -> List<Move>? {
  claim if result is some(moves) { wins(start, moves) }

  // If there's any way to win, she isn't said to be stuck, and the answer is no longer than it.
  claim every attempt: Attempt {
    if wins(start, attempt.moves) { result is some(best) and best.size <= attempt.moves.size }
  }

  var solver = Solver()
  solver.solve(start)
}

// It remembers the scenes that a failed search went through, so that the next one can skip them.
pub type Solver { dead_ends: Set<Position> }
  claim Search { seen: @dead_ends }.has_lost_nothing()

pub fn Solver.new() -> Solver { Solver { dead_ends: Set() } }

// Searches breadth first.
pub fn Solver.solve(edit self, start: Scene) -> List<Move>? {
  claim if result is some(moves) { wins(start, moves) }
  claim every attempt: Attempt {
    if wins(start, attempt.moves) { result is some(best) and best.size <= attempt.moves.size }
  }

  var search = Search { seen: replace(edit @dead_ends, Set()) }
  search.add(Route { scene: start, moves: [] })
  spec var depth = 0
  while not search.waiting.is_empty() {
    invariant all_lead_from(start, search.waiting, depth)

    // Nothing wins in `depth` runs, and each scene that they reach is explored or waiting.
    invariant has_searched(search.seen, start, depth) and search.has_lost_nothing()

    spec before = search
    routes = replace(edit search.waiting, [])
    for done, route in routes {
      invariant every i in 0..done { are_explored(search.seen, routes[i].scene) }

      if search.explore(start, route) is some(moves) { return moves }
    }

    proof one_run_deeper(before, search, start, depth)
    spec depth += 1
  }

  proof nothing_wins(search, start)
  @dead_ends = search.seen
  none
}

// Counts the start, and each scene that runs can lead to without getting the toy. It stops counting
// once it's past `limit`.
pub fn count_scenes(start: Scene, limit: Int) -> Int {
  var seen = Set.of([position_of(start)]), waiting: List<Scene> = [start]
  while seen.size <= limit and waiting.pop() is some(scene) {
    for run in runs_from(scene) {
      tried = run else continue
      if tried.refusal is not none or tried.gets_toy() { continue }
      position = position_of(tried.end())
      if seen.has(position) { continue }
      seen.add(position)
      waiting.push(tried.end())
    }
  }

  seen.size
}

// Scenes with the same position play the same, even if two cushions have swapped places.
data Position { size: Int, child: Cell, pieces: List<Piece> }

fn position_of(scene: Scene) -> Position {
  claim every other: Scene { result.shows(other) == other.is_like(scene) }

  pieces = scene.room.pieces.sorted_by(piece => (piece.cells[0].x, piece.cells[0].y))
  Position { size: scene.room.size, child: scene.child, pieces }
}

data Route { scene: Scene, moves: List<Move> }
data Search { seen: Set<Position> = Set(), waiting: List<Route> = [] }

fn Search.add(edit self, take route: Route) {
  claim @grew_from(old self) and has_seen(@seen, route.scene)
  claim every other in @waiting { other == route or (old @waiting).has(other) }

  position = position_of(route.scene)
  if @seen.has(position) { return }
  @seen.add(position)
  @waiting.push(route)
}

// Tries each move from the end of a route. Returns the whole way to the toy, if one gets it.
// Only the claims need `start`.
fn Search.explore(edit self, start: Scene, route: Route) -> List<Move>? {
  proved require scene_after(start, route.moves) == route.scene
  proved require all_lead_from(start, @waiting, route.moves.size + 1)
  claim @grew_from(old self) and all_lead_from(start, @waiting, route.moves.size + 1)
  claim if result is some(moves) {
    wins(start, moves) and moves.size == route.moves.size + 1
  } else {
    are_explored(@seen, route.scene)
  }

  for column, run in runs_from(route.scene) {
    tried = run else continue
    move = tried.move
    proof stands_for_all_alike(route.scene, move, tried)
    if tried.refusal is not none { continue }

    moves = route.moves + [move]
    if tried.gets_toy() { return moves }
    spec seen_before = @seen
    @add(Route { scene: tried.end(), moves })
    proof one_more_column(seen_before, @seen, route.scene, move, tried, column)
  }

  proof every_move_has_a_column(@seen, route.scene)
  none
}
