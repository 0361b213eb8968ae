import ./blueprint { Blueprint }
import ./helpers { changed, made, scene_of, square_of }
import ./levels { levels }
import ./solver { shortest_solution }
import ./wording { name_square }

fn all_tried(scene: Scene) -> ShelfPars {
  var found = ShelfPars(scene)
  for square in found.untried() { found.add(Trial(scene, square)) }
  found
}

// Each square that has a number, such as "A2=1 A3=2".
fn numbers_in(found: ShelfPars) -> Text {
  ShelfPars(found.scene)
    .untried()
    .filter_map(square => found.par_on(square).map(par => "{name_square(square)}={par}"))
    .sorted()
    .join(" ")
}

test "a square has no number if she could already reach the toy there, or never could" {
  expect numbers_in(all_tried(Blueprint.empty(6).start()))
    == "A2=1 A3=2 A4=1 A5=2 A6=1 B6=2 C1=1 C6=1 D1=1 E1=1 E6=1 F1=1 F2=2 F3=1 F5=1 F6=2"
}

test "a square has no number if moving the shelf there would drop something on her" {
  expect numbers_in(all_tried(made(6, "toy_shelf A3, drum A6"))) == "A2=2 A3=2"
}

test "a square has no number if the room would be too tangled, though it could be won" {
  set_time_limit(120s)
  scene = scene_of(
    "..#...#.b .##..b#.c #.d.bbdb* ..#cc###. bc#cdbd#c #b.dcbdcc #bbccbc#b .######## @........"
  )
  expect shortest_solution(scene)?.size == 3 and par_with_shelf_on(scene, square_of("I7")) is none
}

test "the shelf's own square has the present par" {
  level = levels[each(0..levels.size)]
  shelf = level.start.room.pieces.filter(piece => piece.kind == :toy_shelf)[0]
  expect par_with_shelf_on(level.start, shelf.cells[0]) == level.par
}

test "every square is only ruled out once the last has been tried" {
  scene = made(6, "bookcase B1")
  var found = ShelfPars(scene)
  for done, square in ShelfPars(scene).untried() {
    expect found.untried().size == 36 - done and not found.rules_out_every_square()
    found.add(Trial(scene, square))
  }

  expect found.rules_out_every_square()
  expect not all_tried(changed(scene, "her C1")).rules_out_every_square()
}

test "answers for two rooms are never mixed, in whatever order they come" {
  (first, second) = (levels[0].start, changed(levels[0].start, "out C1"))
  var found = all_tried(first)
  expect found.about(first) == found and numbers_in(found.about(second)) == ""
  found.add(Trial(second, square_of("F6")))
  expect numbers_in(found.about(second)) == "F6=6" and numbers_in(found.about(first)) == ""
  found.add(Trial(first, square_of("E4")))
  expect numbers_in(found.about(first)) == "E4=1" and numbers_in(found.about(second)) == ""
}
