import ./blueprint { Blueprint }
import ./helpers { changed, made, scene_of, square_of, winnable_tangle }
import ./levels { levels }
import ./model { Model, scattered }
import ./solver { shortest_solution }
import ./wording { name_square }

fn all_tried(scene: Scene) -> ShelfPars {
  var found = ShelfPars(scene)
  for square in found.untried() { found.add(Trial(scene, square)) }
  found
}

// Each square that has a number, such as "A2=1 A3=2".
fn numbers_in(found: ShelfPars) -> Text {
  ShelfPars(found.scene)
    .untried()
    .filter_map(square => found.par_on(square).map(par => "{name_square(square)}={par}"))
    .sorted()
    .join(" ")
}

test "a square has no number if she could already reach the toy there, or never could" {
  expect numbers_in(all_tried(Blueprint.empty(6).start()))
    == "A2=1 A3=2 A4=1 A5=2 A6=1 B6=2 C1=1 C6=1 D1=1 E1=1 E6=1 F1=1 F2=2 F3=1 F5=1 F6=2"
}

test "a square has no number if moving the shelf there would drop something on her" {
  expect numbers_in(all_tried(made(6, "toy_shelf A3, drum A6"))) == "A2=2 A3=2"
}

test "a square has no number if the room would be too tangled, though it could be won" {
  set_time_limit(120s)
  scene = scene_of(winnable_tangle)
  expect shortest_solution(scene)?.size == 3 and par_with_shelf_on(scene, square_of("I7")) is none
}

test "the shelf's own square has the present par" {
  level = levels[each(0..levels.size)]
  shelf = level.start.room.pieces.filter(piece => piece.kind == :toy_shelf)[0]
  expect par_with_shelf_on(level.start, shelf.cells[0]) == level.par
}

test "every square is only ruled out once the last has been tried" {
  scene = made(6, "bookcase B1")
  var found = ShelfPars(scene)
  for done, square in ShelfPars(scene).untried() {
    expect found.untried().size == 36 - done and not found.rules_out_every_square()
    found.add(Trial(scene, square))
  }

  expect found.rules_out_every_square()
  expect not all_tried(changed(scene, "her C1")).rules_out_every_square()
}

test "answers for two rooms are never mixed, in whatever order they come" {
  (first, second) = (levels[0].start, changed(levels[0].start, "out C1"))
  var found = all_tried(first)
  expect found.about(first) == found and numbers_in(found.about(second)) == ""
  found.add(Trial(second, square_of("F6")))
  expect numbers_in(found.about(second)) == "F6=6" and numbers_in(found.about(first)) == ""
  found.add(Trial(first, square_of("E4")))
  expect numbers_in(found.about(first)) == "E4=1" and numbers_in(found.about(second)) == ""
}

test "the model agrees with every square's number, in generated rooms" {
  set_time_limit(120s)
  var pars = Set<Int>(), rooms_without = 0
  for seed in 0..60 {
    model = scattered(6 + seed % 4, u32(seed))
    scene = scene_of(model.picture())
    found = all_tried(scene)
    var has_a_par = false
    for square in ShelfPars(scene).untried() {
      par = model.par_with_shelf_at(model.side() - 1 - square.y, square.x)
      expect found.par_on(square) == par
      pars.add(par else continue)
      has_a_par = true
    }

    expect found.rules_out_every_square() == not has_a_par
    if not has_a_par { rooms_without += 1 }
  }

  expect pars.has(1) and pars.has(4) and rooms_without > 0
}

// test/crowded_rooms.py expects the same numbers from the built page.
test "the model agrees with every square's number, in a room that's nearly too tangled" {
  set_time_limit(120s)
  picture =
    "#..d#.... .##c####. .cb#..d#. .#cc.dd#. c#c##bb#. d###.d#.. c#.#.d#.. ##.#####. @.....*.."
  (model, found) = (Model.read(picture), all_tried(scene_of(picture)))
  for square in ShelfPars(found.scene).untried() {
    expect found.par_on(square) == model.par_with_shelf_at(8 - square.y, square.x)
  }

  expect numbers_in(found) == "A7=1 C1=1 E1=1 F1=2 G1=12 H9=2 I2=2 I3=1 I5=1 I6=2 I7=11"
}
