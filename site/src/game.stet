// One try at one room.
import ./run { Move, Run, plan }
import ./scene { Scene }

pub type Game { pub readonly scene: Scene, pub readonly runs: Int, pub readonly has_toy: Bool }
  // A win is final, so nothing can add to its runs or take the toy back.
  claim every method {
    if old @has_toy { identical(self, old self) }
  }

pub fn Game.new(scene: Scene) -> Game {
  claim result.scene == scene and result.runs == 0 and not result.has_toy

  Game { scene, runs: 0, has_toy: false }
}

// Returns what happened, or what would have, for the page to show. Once she has the toy, the try is
// over and there's no run.
pub fn Game.play(edit self, move: Move) -> Run? {
  claim (result is none) == old @has_toy
  claim if result is some(run) { run == plan(old @scene, move) }

  // A run that's refused moves nothing, and isn't counted.
  claim if result is some(run) and run.refusal is none {
    @scene == run.end() and @runs == old @runs + 1 and @has_toy == run.gets_toy()
  } else {
    identical(self, old self)
  }

  // Whatever the move, nothing ends up in her square, and no furniture is lost.
  claim every piece in @scene.room.pieces { not piece.cells.has(@scene.child) }
  claim @scene.room.pieces.size == old @scene.room.pieces.size

  if @has_toy { return none }
  planned = plan(@scene, move)
  if planned.refusal is none {
    @scene = planned.end()
    @runs += 1
    @has_toy = planned.gets_toy()
  }

  planned
}
