// How the page puts things into words.
import ./blueprint { narrowest, widest }
import ./changes { Objection, Tool }
import ./grid { Cell }
import ./levels { Toy }
import ./link { BadLink }
import ./run { Move, Refusal, Run }
import ./scene { Scene }
import ./show { Beat }
import ./verdict { Verdict }

pub fn name_move(move: Move) -> Text {
  "{move.count.with_noun("cartwheel", "cartwheels")} to the {move.way.name}"
}

// What the run does to the room, or why it's refused.
pub fn describe(run: Run) -> Text {
  if run.refusal is some(refusal) { return explain(run, refusal) }
  quarters = run.move.count.with_noun("quarter", "quarters")
  "The room turns {quarters} {run.move.way.room_spin.name}."
}

fn explain(run: Run, refusal: Refusal) -> Text {
  :hit(hit) = refusal
    else return "There's no room for cartwheel {run.steps.size}. She can climb one step, if nothing's over her."

  culprit = run.end().room.pieces[hit.index].kind.label
  harm = if hit.drop == 0 { "swing into" } else { "fall on" }
  "{culprit} would {harm} her in quarter {run.quarters.size}."
}

pub fn narrate(run: Run, beat: Beat) -> Text {
  count = run.move.count
  match beat {
    :cartwheel(number) => "Cartwheel {number} of {count}…"
    :wobble => "She's dizzy by {count.with_noun("quarter", "quarters")}…"
    :turn(number) | :fall(number) => "Quarter {number} of {count}…"
  }
}

pub fn advise_undo(runs: Int, toy: Toy) -> Text {
  "{runs.with_noun("run", "runs")} must be undone to bring the {toy.name} back in reach."
}

pub fn compare_with_par(runs: Int, par: Int) -> Text {
  comparison = if runs == par {
    "and it can't be done in fewer"
  } else {
    "but it can be done in {par}"
  }

  "That took {runs.with_noun("run", "runs")}, {comparison}."
}

pub fn name_tool(tool: Tool) -> Text {
  match tool {
    :place_her => "Her"
    :place(shape) => shape.label
    :take_out => "Take out"
  }
}

pub fn name_toy(toy: Toy) -> Text { "{toy.name[..1].upper_ascii()}{toy.name[1..]}" }

pub fn advise_tool(tool: Tool) -> Text {
  match tool {
    :place_her => "Pick the square where she starts."
    :place(shape) if shape.kind.is_loose => "Pick a square for its bottom left."
    :place(_) => "Pick a square to screw it to."
    :take_out => "Pick the piece to take out."
  }
}

pub fn object(objection: Objection) -> Text {
  match objection {
    :sticks_out(kind) => "{kind.label} would stick out of the room."
    :overlaps_her(kind) => "{kind.label} would overlap her."
    :overlaps(kind, other) => "{kind.label} would overlap {other.label.lower_ascii()}."
    :in_her_way(kind) => "She would overlap {kind.label.lower_ascii()}."
    :falls_on_her(kind) => "{kind.label} would fall on her."
    :nothing_there => "There's no piece there to take out."
  }
}

pub fn announce(verdict: Verdict) -> Text {
  match verdict {
    :no_shelf => "Add the toy's shelf"
    :already_there => "She can already reach the toy"
    :too_tangled => "Too tangled to check"
    :out_of_reach => "The toy can't be reached"
    :par(runs) => "Par {runs}"
  }
}

pub fn refuse_link(reason: BadLink) -> Text {
  why = match reason {
    :cut_short => "It's been cut short."
    :unreadable => "It can't be read."
    :unplayable(:flawed(:wrong_size)) => "Its room isn't {narrowest} to {widest} squares wide."
    :unplayable(:flawed(:two_shelves)) => "Its room has more than one toy's shelf."
    :unplayable(:flawed(:bad_fit)) => "Something in its room overlaps, or sticks out."
    :unplayable(:flawed(:not_at_rest)) => "Something in its room is in mid-air."
    :unplayable(:draft(:no_shelf)) => "Its room has no toy's shelf."
    :unplayable(:draft(verdict)) => "Its room is only a draft: {announce(verdict)}."
  }

  "That link can't be opened. {why}"
}

// What the picture shows, for someone who can't see it.
pub fn describe_scene(scene: Scene) -> Text {
  pieces =
    scene.room.pieces.map(piece => "{piece.kind.label}: {piece.cells.map(name_square).join(" ")}.")
  "A playroom. She's at {name_square(scene.child)}. {pieces.join(" ")}"
}

// As on a chessboard, A1 is at the bottom left.
pub fn name_square(cell: Cell) -> Text { "{Char(u8(Int('A') + cell.x))}{cell.y + 1}" }
