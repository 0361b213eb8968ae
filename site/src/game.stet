// One try at one room.
import ./run { Move, Run, plan }
import ./scene { Scene }

pub type Game { pub readonly scene: Scene, pub readonly runs: Int, pub readonly has_toy: Bool }

pub fn Game.new(scene: Scene) -> Game {
  claim result.scene == scene and result.runs == 0 and not result.has_toy

  Game { scene, runs: 0, has_toy: false }
}

// Returns what happened, or what would have, for the page to show.
pub fn Game.play(edit self, move: Move) -> Run {
  claim result == plan(old @scene, move)

  // A run that's refused moves nothing, and isn't counted.
  claim if result.refusal is none {
    @scene == result.end() and @runs == old @runs + 1
  } else {
    identical(self, old self)
  }

  claim @has_toy == (old @has_toy or result.gets_toy())

  // Whatever the move, nothing ends up in her square, and no furniture is lost.
  claim every piece in @scene.room.pieces { not piece.cells.has(@scene.child) }
  claim @scene.room.pieces.size == old @scene.room.pieces.size

  planned = plan(@scene, move)
  if planned.refusal is none {
    @scene = planned.end()
    @runs += 1
    @has_toy = @has_toy or planned.gets_toy()
  }

  planned
}
