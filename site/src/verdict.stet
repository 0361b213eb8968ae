// Whether a made room can be played, and in how few runs.
import ./scene { Scene }
import ./solver { Attempt, survey, wins }

// No search in a room that can be played goes through more scenes than this.
const most_scenes = 2000

pub type Verdict = no_shelf | already_there | too_tangled | out_of_reach | par(Int)

// Some list of just this many runs gets the toy, and no shorter one does.
pub spec fn is_par(start: Scene, runs: Int) -> Bool {
  (any attempt: Attempt { wins(start, attempt.moves) and attempt.moves.size == runs })
    and every attempt: Attempt {
      if wins(start, attempt.moves) { attempt.moves.size >= runs }
    }
}

pub fn judge(start: Scene) -> Verdict {
  spec has_shelf = any piece in start.room.pieces { piece.kind == :toy_shelf }
  claim (result == :no_shelf) == not has_shelf
  claim (result == :already_there) == start.can_reach_toy()
  claim if result is :par(runs) { is_par(start, runs) }
  claim if result == :out_of_reach {
    every attempt: Attempt { not wins(start, attempt.moves) }
  }

  if not start.room.pieces.any(piece => piece.kind == :toy_shelf) { return :no_shelf }
  if start.can_reach_toy() { return :already_there }
  found = survey(start, most_scenes)
  if found.scenes > most_scenes { return :too_tangled }
  moves = found.solution else return :out_of_reach
  :par(moves.size)
}

pub fn Verdict.to_par(self) -> Int? {
  claim every runs: Int { (result == runs) == (self == :par(runs)) }

  if self is :par(runs) { runs } else { none }
}
