// One try at one room.
import ./run { Move, Run, accepted_run, plan }
import ./scene { Scene }
import ./solver { Attempt, scene_after, shortest_solution, wins }

part proofs/game

pub type Game {
  pub readonly start: Scene,
  pub readonly moves: List<Move>,
  pub readonly scene: Scene,
  pub readonly runs: Int,
  pub readonly has_toy: Bool,
}
  // A try is exactly what its moves make of the room's start, and each of them is counted.
  claim if @has_toy { wins(@start, @moves) } else { scene_after(@start, @moves) == @scene }
  claim @runs == @moves.size
  // A win is final, so nothing can add to its runs or take the toy back.
  claim every method {
    if old @has_toy { identical(self, old self) }
  }

pub fn Game.new(scene: Scene) -> Game {
  claim result.scene == scene and result.runs == 0 and not result.has_toy
  claim result.start == scene

  Game { start: scene, moves: [], scene, runs: 0, has_toy: false }
}

// Picks up a try that's half done. Returns none if one of its moves is refused, or gets the toy.
pub fn Game.resume(start: Scene, moves: [Move]) -> Game? {
  claim (result is none) == (scene_after(start, moves) is none)
  claim if result is some(game) {
    game.start == start and game.moves == moves and not game.has_toy
  }

  var scene = copy start
  for done, move in moves {
    invariant scene_after(start, moves[..done]) == scene

    proof every_start_of_a_try_is_one(start, moves, done + 1)
    planned = plan(scene, move)
    if planned.refusal is not none or planned.gets_toy() { return none }
    scene = planned.end()
  }

  Game { start, moves, scene, runs: moves.size, has_toy: false }
}

// The try as it was before its last `count` runs.
pub fn Game.undone(self, count: Int) -> Game {
  require 1 <= count <= @runs
  claim result.start == @start and result.moves == @moves[..@runs - count] and not result.has_toy

  Game.resume(@start, @moves[..@runs - count]) else panic("these runs were taken before")
}

// Returns what happened, or what would have, for the page to show. Once she has the toy, the try is
// over and there's no run.
pub fn Game.play(edit self, move: Move) -> Run? {
  claim (result is none) == old @has_toy
  claim if result is some(run) { run == plan(old @scene, move) }

  claim @start == old @start
  claim if result is some(run) and run.refusal is none { @moves == old @moves + [move] }

  // A run that's refused moves nothing, and isn't counted.
  claim if result is some(run) and run.refusal is none {
    @scene == run.end() and @runs == old @runs + 1 and @has_toy == run.gets_toy()
  } else {
    identical(self, old self)
  }

  // Whatever the move, nothing ends up in her square, and no furniture is lost.
  claim every piece in @scene.room.pieces { not piece.cells.has(@scene.child) }
  claim @scene.room.pieces.size == old @scene.room.pieces.size

  if @has_toy { return none }
  planned = plan(@scene, move)
  if planned.refusal is none {
    @scene = planned.end()
    @moves.push(move)
    @runs += 1
    @has_toy = planned.gets_toy()
  }

  planned
}

// Some runs would get the toy, once the last `count` have been undone.
spec fn Game.can_win_without(self, count: Int) -> Bool {
  scene_after(@start, @moves[..@runs - count]) is some(scene) and can_win_from(scene)
}

spec fn can_win_from(scene: Scene) -> Bool {
  any attempt: Attempt { wins(scene, attempt.moves) }
}

// The fewest runs that must be undone to bring the toy back in reach, for a try that has lost it.
// Returns none if it was never in reach.
pub fn Game.runs_to_undo(self) -> Int? {
  claim if result is some(count) { 1 <= count <= @runs and @can_win_without(count) }
  claim every count in 1..=@runs {
    if @can_win_without(count) { result is some(fewest) and fewest <= count }
  }

  // No run leads out of a dead end, so this can halve the range each time.
  var too_few = 0, enough = @runs + 1
  while enough - too_few > 1 {
    // The answer is over `too_few`, and at most `enough`.
    invariant 0 <= too_few < enough <= @runs + 1
    invariant enough > @runs or @can_win_without(enough)
    invariant every fewer in 1..=too_few { not @can_win_without(fewer) }

    count = too_few + (enough - too_few) / 2
    proof more_undos_do_no_harm(self, count)
    earlier = @undone(count)
    if shortest_solution(earlier.scene) is some(moves) {
      proof one_way_is_enough(earlier.scene, Attempt { moves })
      enough = count
    } else {
      too_few = count
    }
  }

  if enough <= @runs { enough } else { none }
}
