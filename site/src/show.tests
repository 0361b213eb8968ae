import ./helpers { scene_of }
import ./levels { levels }
import ./model { scattered }
import ./run { Move, move_to, plan }
import ./solver { shortest_solution }

fn winning_runs(level_index: Int) -> List<Run> {
  var scene = levels[level_index].start, runs = List<Run>()
  for move in shortest_solution(scene) else panic("the room can't be solved") {
    run = plan(scene, move)
    scene = run.end()
    runs.push(run)
  }

  runs
}

// Each room's best solution, and every first run that's accepted in some generated rooms.
fn sample_runs() -> List<Run> {
  var runs = List<Run>()
  for index in 0..levels.size { runs.append(winning_runs(index)) }
  for seed in 0..300 {
    scene = scene_of(scattered(4 + seed % 6, u32(seed)).picture())
    for column in 0..scene.room.size {
      run = plan(scene, move_to(scene, column) else continue)
      if run.refusal is none { runs.push(run) }
    }
  }

  runs
}

// Where she's drawn, and then each square of furniture, measured from the middle of the room.
fn drawn_squares(frame: Frame) -> List<(F64, F64)> {
  middle = F64(frame.room.size - 1) / 2.0
  (sine, cosine) = ((frame.tilt * pi / 2.0).sin(), (frame.tilt * pi / 2.0).cos())
  var squares: List<(F64, F64)> = [(frame.child.x - middle, frame.child.y - middle)]
  for index, piece in frame.room.pieces {
    for cell in piece.cells {
      (x, y) = (F64(cell.x) - middle, F64(cell.y) + frame.lift(index) - middle)
      squares.push((x * cosine + y * sine, y * cosine - x * sine))
    }
  }

  squares
}

fn gap(a: (F64, F64), b: (F64, F64)) -> F64 { max((a.0 - b.0).abs(), (a.1 - b.1).abs()) }

fn expect_alike(before: Frame, after: Frame) {
  expect before.dizziness == after.dizziness
  squares = drawn_squares(after)
  for i, square in drawn_squares(before) { expect gap(square, squares[i]) < 0.001 }
}

test "nothing jumps between beats, from where a run starts to where it ends" {
  for run in sample_runs() {
    var last = Frame.still(run.steps[0])
    for beat in beats(run) {
      expect_alike(last, frame_at(run, beat, 0.0))
      last = frame_at(run, beat, 1.0)
    }

    expect_alike(last, Frame.still(run.end()))
  }
}

test "in mid-fall, furniture overlaps neither other furniture nor her" {
  for run in sample_runs() {
    for number in 1..=run.move.count {
      for moment in 0..=20 {
        squares = drawn_squares(frame_at(run, :fall(number), F64(moment) / 20.0))
        for i, square in squares { expect squares[..i].all(other => gap(square, other) > 0.999) }
      }
    }
  }
}

test "going right, she's seen to spin clockwise and the room anticlockwise" {
  run = winning_runs(0)[0]
  expect frame_at(run, :cartwheel(2), 0.5).child.spin == 0.5
  expect frame_at(run, :turn(2), 0.5).tilt == -0.5
}

test "she has the toy, and three quarters stored, once the third cartwheel has landed" {
  run = winning_runs(0)[0]
  expect not frame_at(run, :cartwheel(3), 0.9).has_toy
  expect frame_at(run, :wobble, 0.0).has_toy and frame_at(run, :wobble, 0.0).dizziness == 3.0
}

test "she's seen with the toy from the cartwheel that gets it, or else not until the spin is over" {
  for run in sample_runs() {
    var has_toy = false
    for beat in beats(run) {
      expect frame_at(run, beat, 0.5).has_toy == has_toy
      if beat is :cartwheel(number) and run.steps[number].can_reach_toy() { has_toy = true }
    }

    expect stills(run).map(still => still.has_toy)
      == List.filled(run.move.count - 1, has_toy) + [run.gets_toy()]
  }
}

test "she's seen to wait for the furniture before she comes down" {
  // The turn takes the cushion from under her, and it then falls one square.
  run = plan(scene_of(".... .... .... @c.."), Move { way: :right, count: 1 })
  frame = frame_at(run, :fall(1), 0.2)
  expect frame.lift(0) > 0.0 and frame.child.y == 1.0
}

test "while any furniture is falling, she's seen in the square that the rules keep safe" {
  for run in sample_runs() {
    for number in 1..=run.move.count {
      for moment in 0..=20 {
        frame = frame_at(run, :fall(number), F64(moment) / 20.0)
        lifts = List.filled_by(frame.room.pieces.size, index => frame.lift(index))
        if lifts.any(lift => lift > 0.001) {
          expect frame.child == Figure.at(run.quarters[number - 1].child, :dizzy)
        }
      }
    }
  }
}

// From the corners of her square to the nearest wall, in the squares of the room as it's drawn.
// It's negative if one of them is outside.
fn clearance(frame: Frame, child: Figure) -> F64 {
  middle = F64(frame.room.size - 1) / 2.0
  (sine, cosine) = ((frame.tilt * pi / 2.0).sin(), (frame.tilt * pi / 2.0).cos())
  var farthest = 0.0
  for (right, up) in [(-0.5, -0.5), (-0.5, 0.5), (0.5, -0.5), (0.5, 0.5)] {
    (x, y) = (child.x + right - middle, child.y + up - middle)
    farthest = max(farthest, gap((x * cosine - y * sine, x * sine + y * cosine), (0.0, 0.0)))
  }

  F64(frame.room.size) / 2.0 - farthest * (sine.abs() + cosine.abs())
}

test "in room 9's first run she's always within the walls, and at B1 when things start to fall" {
  run = plan(levels[8].start, Move { way: :right, count: 1 })
  for beat in beats(run) {
    for moment in 0..=100 {
      frame = frame_at(run, beat, F64(moment) / 100.0)
      expect clearance(frame, frame.child) > -0.001
    }
  }

  expect frame_at(run, :fall(1), 0.0).child == Figure { x: 1.0, y: 0.0, mood: :dizzy }
}

test "in a turn she keeps her square, unless a wall crosses it, which pushes her along smoothly" {
  for run in sample_runs() {
    for number in 1..=run.move.count {
      at_home = Figure.at(run.quarters[number - 1].child, :dizzy)
      var last = at_home
      for moment in 0..=200 {
        frame = frame_at(run, :turn(number), F64(moment) / 200.0)
        if clearance(frame, at_home) > 0.0001 {
          expect frame.child == at_home
        } else {
          expect clearance(frame, frame.child).abs() < 0.001
        }

        expect gap((last.x, last.y), (frame.child.x, frame.child.y)) < 0.06
        last = frame.child
      }
    }
  }
}
