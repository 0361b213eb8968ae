import ./helpers { picture_of, scene_of }
import ./levels { levels }

fn room_with(pieces: [Placement]) -> Blueprint { Blueprint { ..Blueprint.empty(6), pieces } }

test "each of the 18 rooms is built again from its blueprint, just as it starts" {
  start = levels[each(0..levels.size)].start
  expect Blueprint.of(start).build() == start
}

test "a shape's bottom left goes on its square, and a seat faces either way" {
  seats = room_with([(:sofa_right, 1, 0), (:armchair_left, 4, 0), (:bookcase, 1, 1)])
  expect picture_of(seats.build()) == "...... ...... ...... .K.... .K.SA. @SSSAA"
  others = room_with([(:sofa_left, 1, 0), (:armchair_right, 4, 0), (:dresser, 2, 1)])
  expect picture_of(others.build()) == "...... ...... ...... ..DD.. .SDD.A @SSSAA"
  expect picture_of(room_with([(:atlas, 1, 0), (:mattress, 3, 0)]).build()).ends_with(" @BBMMM")
}

test "a room is 6 to 9 squares wide" {
  expect Blueprint.empty(each(6..10)).build().room.pieces.is_empty()
  expect Blueprint.empty(each(-1, 0, 5, 10, 1000, Int.max_value())).build() fails :wrong_size
}

test "nothing may overlap, stick out or hang in the air" {
  for pieces in [
    [(Shape.drum, 0, 0), (Shape.drum, 1, 0)],
    [(Shape.atlas, 1, 0), (Shape.drum, 2, 0)],
    [(Shape.drum, 1, 0), (Shape.mattress, 4, 0)],
    [(Shape.drum, 1, 0), (Shape.mattress, Int.max_value(), 0)],
  ] {
    expect room_with(pieces).build() fails :bad_fit
  }

  expect Blueprint { ..room_with([]), child: (6, 0) }.build() fails :bad_fit
  expect Blueprint { ..room_with([]), child: (0, 1) }.build() fails :not_at_rest
  expect room_with([(:cushion, each(0, 3), 2)]).build() fails :not_at_rest
  expect room_with([(:toy_shelf, 3, 3), (:toy_shelf, 4, 4)]).build() fails :two_shelves
}

test "any blueprint is built or refused, without a panic" (size: Int, pieces: List<Placement>) {
  blueprint = Blueprint { size: size.floor_mod(11), child: (0, 0), pieces }
  scene = blueprint.build() catch _ { return }
  expect Blueprint.of(scene) == blueprint
}

test "a key goes by the layout, and not by the order of placing" {
  blueprint = Blueprint.of(levels[each(0..levels.size)].start)
  expect Blueprint { ..blueprint, pieces: blueprint.pieces.reversed() }.key() == blueprint.key()
  expect Blueprint { ..blueprint, pieces: blueprint.pieces[1..] }.key() != blueprint.key()
  expect Blueprint { ..blueprint, size: 10 }.key() != blueprint.key()
  expect Blueprint { ..blueprint, child: (1, 1) }.key() != blueprint.key()
}

// Tries and stars are saved under these, so their form mustn't change.
expect Blueprint.of(scene_of("...... ...... ....*. ...... ...... .@.BBc")).key()
  == `{"size":6,"child":[1,0],"pieces":[["atlas",3,0],["toy_shelf",4,3],["cushion",5,0]]}`
