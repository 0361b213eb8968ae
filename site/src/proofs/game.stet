// Why a try can be taken apart at any of its runs.
part of game

proof fn every_start_of_a_try_is_one(start: Scene, moves: [Move], count: Int) {
  require 0 <= count <= moves.size
  claim if scene_after(start, moves) is not none { scene_after(start, moves[..count]) is not none }

  if count < moves.size {
    every_start_of_a_try_is_one(start, moves[..moves.size - 1], count)
  }
}

proof fn one_way_is_enough(scene: Scene, attempt: Attempt) {
  require wins(scene, attempt.moves)
  claim can_win_from(scene)
}
