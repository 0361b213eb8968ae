// How the page puts a run into words.
import ./grid { Cell }
import ./levels { Toy }
import ./run { Move, Refusal, Run }
import ./scene { Scene }
import ./show { Beat }

pub fn name_move(move: Move) -> Text {
  "{move.count.with_noun("cartwheel", "cartwheels")} to the {move.way.name}"
}

// What the run does to the room, or why it's refused.
pub fn describe(run: Run) -> Text {
  if run.refusal is some(refusal) { return explain(run, refusal) }
  quarters = run.move.count.with_noun("quarter", "quarters")
  "The room turns {quarters} {run.move.way.room_spin.name}."
}

fn explain(run: Run, refusal: Refusal) -> Text {
  :hit(hit) = refusal
    else return "There's no room for cartwheel {run.steps.size}. She can climb one step, if nothing's over her."

  culprit = run.end().room.pieces[hit.index].kind.label
  harm = if hit.drop == 0 { "swing into" } else { "fall on" }
  "{culprit} would {harm} her in quarter {run.quarters.size}."
}

pub fn narrate(run: Run, beat: Beat) -> Text {
  count = run.move.count
  match beat {
    :cartwheel(number) => "Cartwheel {number} of {count}…"
    :wobble => "She's dizzy by {count.with_noun("quarter", "quarters")}…"
    :turn(number) | :fall(number) => "Quarter {number} of {count}…"
  }
}

pub fn advise_undo(runs: Int, toy: Toy) -> Text {
  "{runs.with_noun("run", "runs")} must be undone to bring the {toy.name} back in reach."
}

pub fn judge(runs: Int, par: Int) -> Text {
  verdict = if runs == par {
    "and it can't be done in fewer"
  } else {
    "but it can be done in {par}"
  }

  "That took {runs.with_noun("run", "runs")}, {verdict}."
}

// What the picture shows, for someone who can't see it.
pub fn describe_scene(scene: Scene) -> Text {
  pieces =
    scene.room.pieces.map(piece => "{piece.kind.label}: {piece.cells.map(name_square).join(" ")}.")
  "A playroom. She's at {name_square(scene.child)}. {pieces.join(" ")}"
}

// As on a chessboard, A1 is at the bottom left.
fn name_square(cell: Cell) -> Text { "{Char(u8(Int('A') + cell.x))}{cell.y + 1}" }
