import ./furniture { Kind }
import ./game { Game }
import ./run { move_to, plan }
import ./solver { shortest_solution }

fn stands_on_furniture(scene: Scene) -> Bool {
  scene.room.pieces.any(piece => piece.kind.is_loose and piece.cells.has(scene.child.below()))
}

test "par is the fewest runs that solve a room, and the last of them climbs furniture" {
  level = levels[each(0..levels.size)]
  moves = shortest_solution(level.start) else panic("the room can't be solved")
  expect moves.size == level.par

  var game = Game(level.start)
  for move in moves[..level.par - 1] { _ = game.play(move) }
  expect not game.has_toy
  last = game.play(moves[level.par - 1]) else panic("the game isn't won yet")
  expect game.has_toy and game.runs == level.par
  expect last.steps.count(stands_on_furniture) >= 2
}

test "each room starts with her on the floor, and one toy at least three squares up" {
  scene = levels[each(0..levels.size)].start
  [shelf] = scene.room.pieces.filter(piece => piece.kind == :toy_shelf) else panic("not one toy")
  expect scene.child.y == 0 and shelf.cells[0].y >= 3
}

// The shapes that the art is drawn for, as squares from the floor up and from left to right.
fn drawn_shapes(kind: Kind) -> List<List<(Int, Int)>> {
  match kind {
    :sofa => [[(0, 0), (1, 0), (2, 0), (0, 1)], [(0, 0), (1, 0), (2, 0), (2, 1)]]
    :armchair => [[(0, 0), (1, 0), (0, 1)], [(0, 0), (1, 0), (1, 1)]]
    :dresser => [[(0, 0), (1, 0), (0, 1), (1, 1)]]
    :mattress => [[(0, 0), (1, 0), (2, 0)]]
    :bookcase => [[(0, 0), (0, 1)]]
    :atlas => [[(0, 0), (1, 0)]]
    else => [[(0, 0)]]
  }
}

test "each piece is the shape that it's drawn" {
  for piece in levels[each(0..levels.size)].start.room.pieces {
    corner = piece.cells[0]
    shape = piece.cells.map(cell => (cell.x - corner.x, cell.y - corner.y))
    expect drawn_shapes(piece.kind).has(shape)
  }
}

// Scores are saved by name.
expect Set.of(levels.map(level => level.name)).size == levels.size

test "no room has so many scenes that searching them all would freeze the page" {
  var waiting: List<Scene> = [levels[each(0..levels.size)].start], seen = Set<Text>()
  while waiting.pop() is some(scene) {
    if seen.has(letters.print(scene)) { continue }
    seen.add(letters.print(scene))
    expect seen.size <= 300
    for column in 0..scene.room.size {
      run = plan(scene, move_to(scene, column) else continue)
      if run.refusal is none and not run.gets_toy() { waiting.push(run.end()) }
    }
  }
}
