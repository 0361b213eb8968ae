// One try at one room.
import ./run { Move, Run, accepted_run, plan }
import ./scene { Scene }
import ./solver { Attempt, Solver, is_best, scene_after, wins }

part proofs/game

pub type Game {
  pub readonly start: Scene,
  pub readonly moves: List<Move>,
  pub readonly scene: Scene,
  pub readonly runs: Int,
  pub readonly has_toy: Bool,
}
  // A try is exactly what its moves make of the room's start, and each of them is counted.
  claim if @has_toy { wins(@start, @moves) } else { scene_after(@start, @moves) == @scene }
  claim @runs == @moves.size
  // A win is final, so nothing can add to its runs or take the toy back.
  claim every method {
    if old @has_toy { identical(self, old self) }
  }

pub fn Game.new(scene: Scene) -> Game {
  claim result.scene == scene and result.runs == 0 and not result.has_toy
  claim result.start == scene

  Game { start: scene, moves: [], scene, runs: 0, has_toy: false }
}

// Picks up a try that's half done. Returns none if one of its moves is refused, or gets the toy.
pub fn Game.resume(start: Scene, moves: [Move]) -> Game? {
  claim (result is none) == (scene_after(start, moves) is none)
  claim if result is some(game) {
    game.start == start and game.moves == moves and not game.has_toy
  }

  var scene = copy start
  for done, move in moves {
    invariant scene_after(start, moves[..done]) == scene

    proof every_start_of_a_try_is_one(start, moves, done + 1)
    planned = plan(scene, move)
    if planned.refusal is not none or planned.gets_toy() { return none }
    scene = planned.end()
  }

  Game { start, moves, scene, runs: moves.size, has_toy: false }
}

// The try as it was before its last `count` runs.
pub fn Game.undone(self, count: Int) -> Game {
  require 1 <= count <= @runs
  claim result.start == @start and result.moves == @moves[..@runs - count] and not result.has_toy

  Game.resume(@start, @moves[..@runs - count]) else panic("these runs were taken before")
}

// Returns what happened, or what would have, for the page to show. Once she has the toy, the try is
// over and there's no run.
pub fn Game.play(edit self, move: Move) -> Run? {
  claim (result is none) == old @has_toy
  claim if result is some(run) { run == plan(old @scene, move) }

  claim @start == old @start
  claim if result is some(run) and run.refusal is none { @moves == old @moves + [move] }

  // A run that's refused moves nothing, and isn't counted.
  claim if result is some(run) and run.refusal is none {
    @scene == run.end() and @runs == old @runs + 1 and @has_toy == run.gets_toy()
  } else {
    identical(self, old self)
  }

  // Whatever the move, nothing ends up in her square, and no furniture is lost.
  claim every piece in @scene.room.pieces { not piece.cells.has(@scene.child) }
  claim @scene.room.pieces.size == old @scene.room.pieces.size

  if @has_toy { return none }
  planned = plan(@scene, move)
  if planned.refusal is none {
    @scene = planned.end()
    @moves.push(move)
    @runs += 1
    @has_toy = planned.gets_toy()
  }

  planned
}

// Some runs would get the toy, once the last `count` have been undone.
spec fn Game.can_win_without(self, count: Int) -> Bool {
  scene_after(@start, @moves[..@runs - count]) is some(scene) and can_win_from(scene)
}

spec fn can_win_from(scene: Scene) -> Bool {
  any attempt: Attempt { wins(scene, attempt.moves) }
}

// The shortest way on, or else the fewest runs that must be undone to bring the toy back in reach.
// It has neither if the toy was never in reach.
pub data Advice { solution: List<Move>?, runs_to_undo: Int? }

// One solver goes back through the whole try, so no scene is searched twice.
pub fn Game.advice(self) -> Advice {
  claim is_best(@scene, result.solution)
  claim if result.runs_to_undo is some(count) { 1 <= count <= @runs and @can_win_without(count) }
  claim every count in 1..=@runs {
    if result.solution is none and @can_win_without(count) {
      result.runs_to_undo is some(fewest) and fewest <= count
    }
  }

  var solver = Solver()
  solution = solver.solve(@scene)
  if solution is not none { return Advice { solution, runs_to_undo: none } }

  scenes = @scenes_before_runs()
  for count in 1..=@runs {
    if solver.solve(scenes[@runs - count]) is some(moves) {
      proof one_way_is_enough(scenes[@runs - count], Attempt { moves })
      return Advice { solution, runs_to_undo: count }
    }
  }

  Advice { solution, runs_to_undo: none }
}

fn Game.scenes_before_runs(self) -> List<Scene> {
  claim result.size == @runs
  claim every done in 0..@runs { scene_after(@start, @moves[..done]) == result[done] }

  var scenes = List<Scene>(), scene = copy @start
  for done, move in @moves {
    invariant done == @runs or scene_after(@start, @moves[..done]) == scene

    proof if done + 1 < @runs {
      every_start_of_a_try_is_one(@start, @moves[..@runs - 1], done + 1)
    }

    scenes.push(scene)
    scene = plan(scene, move).end()
  }

  scenes
}
