// Why a try can be taken apart at any of its runs.
part of game

proof fn every_start_of_a_try_is_one(start: Scene, moves: [Move], count: Int) {
  require 0 <= count <= moves.size
  claim if scene_after(start, moves) is not none { scene_after(start, moves[..count]) is not none }

  if count < moves.size {
    every_start_of_a_try_is_one(start, moves[..moves.size - 1], count)
  }
}

proof fn one_run_ahead(scene: Scene, move: Move, next: Scene, moves: [Move]) {
  require accepted_run(scene, move) is some(taken) and not taken.gets_toy() and taken.end() == next
  claim scene_after(scene, [move] + moves) == scene_after(next, moves)
  claim if wins(next, moves) { wins(scene, [move] + moves) }

  if moves.size > 0 { one_run_ahead(scene, move, next, moves[..moves.size - 1]) }
}

proof fn one_way_is_enough(scene: Scene, attempt: Attempt) {
  require wins(scene, attempt.moves)
  claim can_win_from(scene)
}

// She could take the same run again, and go on as before.
proof fn one_more_undo(game: Game, count: Int) {
  require 1 <= count < game.runs and game.can_win_without(count)
  claim game.can_win_without(count + 1)

  kept = game.runs - count
  if scene_after(game.start, game.moves[..kept - 1]) is some(scene)
      and scene_after(game.start, game.moves[..kept]) is some(next) {
    move = game.moves[kept - 1]
    prove every attempt: Attempt {
      if wins(next, attempt.moves) { can_win_from(scene) }
    } by {
      one_run_ahead(scene, move, next, attempt.moves)
    }
  }
}

proof fn more_undos_do_no_harm(game: Game, count: Int) {
  require 1 <= count <= game.runs
  claim every fewer in 1..=count {
    if game.can_win_without(fewer) { game.can_win_without(count) }
  }

  if count > 1 {
    more_undos_do_no_harm(game, count - 1)
    if game.can_win_without(count - 1) { one_more_undo(game, count - 1) }
  }
}
