// A run: some cartwheels in a row, and then a quarter turn of the room for each of them.
import json { Json }
import ./grid { Spin }
import ./scene {
  Fall, Hit, Scene, Way, cartwheels_alike, quarters_alike, reaches_alike, safe_alike,
}

part proofs/run

pub type Count = Int where it >= 1
pub data Move { way: Way, count: Count }
Move is Json

pub type Refusal = blocked | hit(Hit)

// Everything that a move would lead to, up to the moment that gets it refused, if one does.
pub data Run {
  move: Move,
  // The scene before she starts, and after each cartwheel.
  steps: List<Scene>,
  // The scene when she stops, and after each quarter turn has settled.
  quarters: List<Scene>,
  refusal: Refusal?,
} where steps.size >= 1 and quarters.size >= 1

pub fn Run.landing(self) -> read Scene { @steps[@steps.size - 1] }

pub fn Run.end(self) -> read Scene { @quarters[@quarters.size - 1] }

pub fn Run.passes_toy(self) -> Bool { @steps[1..].any(step => step.can_reach_toy()) }

// She takes the toy as a cartwheel lands, or when the room has stopped, but not while it's
// spinning.
pub fn Run.gets_toy(self) -> Bool {
  spec lands_by_it = any i in 1..@steps.size { @steps[i].can_reach_toy() }
  spec stops_by_it = @quarters[@quarters.size - 1].can_reach_toy()
  claim if @refusal is none { result == (lands_by_it or stops_by_it) } else { not result }

  @refusal is none and (@passes_toy() or @end().can_reach_toy())
}

pub fn plan(start: Scene, move: Move) -> Run {
  spec spin = move.way.room_spin
  claim result.move == move and result.steps[0] == start and result.quarters[0] == result.landing()

  // The count settles where she lands, and the room turns that many quarters against her spin.
  claim if result.refusal is none {
    result.steps.size == move.count + 1
      and result.quarters.size == move.count + 1
      and result.end().child.x == start.child.x + move.count * move.way.step
      and result.end().room.turns == start.room.turns - move.count * move.way.her_spin.sign
  }

  claim every i in 1..result.steps.size {
    result.steps[i].is_cartwheel_after(result.steps[i - 1], move.way)
  }

  // Each quarter begins where the last one settled, and in none of them does anything touch her.
  claim every i in 1..result.quarters.size {
    result.quarters[i].is_quarter_after(result.quarters[i - 1], spin)
      and result.quarters[i - 1].can_work_out(spin)
      and result.quarters[i - 1].is_safe_to_turn(spin)
  }

  claim result.end().room.pieces.size == start.room.pieces.size

  // A run is only refused for a reason that's true.
  claim if result.refusal is some(:hit(_)) {
    result.quarters.size <= move.count and not result.end().is_safe_to_turn(spin)
  }

  claim if result.refusal is some(:hit(hit)) {
    result.steps.size == move.count + 1
      and result.end().can_work_out(spin)
      and result.end().is_first_hit_by(hit, spin)
  }

  claim if result.refusal is some(:blocked) {
    result.steps.size <= move.count and result.landing().cartwheel(move.way) is none
  }

  Track(start, move.way).run(move.count)
}

// What all the runs one way from a scene have in common, so that a search works it out just once.
type Track {
  way: Way,
  // The scene before she starts, and after each cartwheel that she has room for.
  steps: List<Scene>,
  // The quarter that each of those cartwheels would add.
  falls: List<Fall>,
}
  claim is_track(@way, @steps, @falls) and @steps[@falls.size].cartwheel(@way) is none

spec fn is_track(way: Way, steps: [Scene], falls: [Fall]) -> Bool {
  steps.size == falls.size + 1
    and (every i in 1..steps.size { steps[i].is_cartwheel_after(steps[i - 1], way) })
    and (every i in 0..steps.size {
      steps[i].room == steps[0].room and steps[i].child.x == steps[0].child.x + i * way.step
    })
    and every i in 0..falls.size {
      falls[i].follows(if i == 0 { steps[0].room } else { falls[i - 1].settled }, way.room_spin)
    }
}

fn Track.new(start: Scene, way: Way) -> Track {
  claim result.way == way and result.steps[0] == start

  var steps: List<Scene> = [start], falls = List<Fall>(), room = start.room
  while steps[falls.size].cartwheel(way) is some(next) {
    // It's a whole track so far, and `room` is where its last quarter settled.
    invariant is_track(way, steps, falls) and steps[0] == start
    invariant room == if falls.last() is some(last) { last.settled } else { start.room }

    fall = Fall(room.turned(way.room_spin))
    room = fall.settled
    steps.push(next)
    falls.push(fall)
  }

  Track { way, steps, falls }
}

fn Track.run(self, count: Count) -> Run {
  move = Move { way: @way, count }
  steps: List<Scene> = @steps[..=min(count, @falls.size)]
  var quarters: List<Scene> = [steps[steps.size - 1]]
  if steps.size <= count { return Run { move, steps, quarters, refusal: :blocked } }

  for done in 0..count {
    invariant quarters.size == done + 1 and quarters[0] == steps[count]
    invariant quarters[done].room.turns == steps[0].room.turns - done * @way.her_spin.sign
    invariant quarters[done].room
      == if done == 0 { steps[0].room } else { @falls[done - 1].settled }

    match quarters[done].tumble(@way.room_spin, @falls[done]) {
      :safe(next) => quarters.push(next)
      :hit(hit) => return Run { move, steps, quarters, refusal: :hit(hit) }
    }
  }

  Run { move, steps, quarters, refusal: none }
}

// For each column, the run that would land her there. Her own column has none.
pub fn runs_from(scene: Scene) -> List<Run?> {
  claim result.size == scene.room.size
  claim every column, run in result {
    if move_to(scene, column) is some(move) {
      plan(scene, move) returns _ and run == plan(scene, move)
    } else {
      run is none
    }
  }

  (left, right) = (Track(scene, :left), Track(scene, :right))
  List.filled_by(scene.room.size, column => {
    move = try move_to(scene, column)
    if move.way == :left { left.run(move.count) } else { right.run(move.count) }
  })
}

// The run that the game makes of a move, or none if it's refused.
pub spec fn accepted_run(scene: Scene, move: Move) -> Run? {
  opaque

  if plan(scene, move) returns _ and plan(scene, move).refusal is none {
    plan(scene, move)
  } else {
    none
  }
}

// The move that would land her in a column, or none if she's there already.
pub fn move_to(scene: Scene, column: Int) -> Move? {
  claim every move: Move {
    (result == move) == (scene.child.x + move.count * move.way.step == column)
  }

  distance = column - scene.child.x
  Move { way: if distance < 0 { :left } else { :right }, count: try Count.of(distance.abs()) }
}
