import random
import ./blueprint { Blueprint }
import ./helpers { changed, made, picture_of }
import ./levels { levels }
import ./model { Model }

test "what's placed in the air lands on what's under it" {
  scene = made(7, "sofa_left C5, cushion B7, cushion D7, books D7, toy_shelf E4")
  expect picture_of(scene) == picture_of(levels[0].start)
}

test "a change is refused if it would overlap, stick out or drop something on her" {
  start = levels[0].start
  expect changed(start, "cushion A5") fails Objection.falls_on_her(:cushion)
  expect changed(start, "mattress F1") fails Objection.sticks_out(:mattress)
  expect changed(start, "bookcase G7") fails Objection.sticks_out(:bookcase)
  expect changed(start, "drum D1") fails Objection.overlaps(:drum, :sofa)
  expect changed(start, "drum A1") fails Objection.overlaps_her(:drum)
  expect changed(start, "her C2") fails Objection.in_her_way(:sofa)
  expect changed(start, "out G7") fails Objection.nothing_there
}

test "any square of a piece takes it out, and what was on it falls" {
  scene = changed(levels[0].start, each("out C1", "out E1", "out C2"))
  expect picture_of(scene) == "....... ....... ....... ....*.. ....... ...b... @c.c..."
}

test "she comes down after the furniture, which can't be let go over her" {
  scene = made(6, "cupboard A3, drum A6")
  expect changed(scene, "out A3") fails Objection.falls_on_her(:drum)
  expect picture_of(changed(scene, "her A6")) == "...... @..... d..... #..... ...... ......"
  expect picture_of(changed(scene, "her A6, out A3")) == "...... ...... ...... ...... @..... d....."
}

test "placing the shelf again moves it, and lets go of what was on it" {
  scene = made(6, "toy_shelf C3, drum C6")
  expect picture_of(changed(scene, "toy_shelf C2")) == "...... ...... ...... ..d... ..*... @....."
  expect picture_of(changed(scene, "toy_shelf C3")) == picture_of(scene)
  expect made(6, "toy_shelf A3, drum A6, toy_shelf C3") fails Objection.falls_on_her(:drum)
}

test "any other kind can be used many times" {
  scene = made(6, "atlas B1, atlas D1, atlas C6, out B1")
  expect picture_of(scene) == "...... ...... ...... ...... ..BB.. @..BB."
}

table drawing_of(shape: Shape) -> Str {
  :toy_shelf      => "*"
  :cupboard       => "#"
  :cushion        => "c"
  :books          => "b"
  :drum           => "d"
  :atlas          => "BB"
  :bookcase       => "K K"
  :mattress       => "MMM"
  :dresser        => "DD DD"
  :armchair_left  => "A. AA"
  :armchair_right => ".A AA"
  :sofa_left      => "S.. SSS"
  :sofa_right     => "..S SSS"
}

fn erase(edit model: Model, letter: u8) {
  for edit row in model.rows { row = row.replace([letter], ".") }
}

// The model's room after a change, or none if it's refused.
fn model_after(before: Model, tool: Tool, row: Int, column: Int) -> Model? {
  var model = copy before
  found = model.at(row, column)
  match tool {
    :place_her => (model.row, model.column) = (row, column)
    :take_out if found == '.' => return none
    :take_out if found is 'A'..='Z' => erase(edit model, found)
    :take_out => model.rows[row][column] = '.'
    :place(shape) => {
      if shape == :toy_shelf { erase(edit model, '*') }
      for up, line in drawing_of(shape).words().list().reversed() {
        for across, letter in line.bytes {
          if letter == '.' { continue }
          if model.at(row - up, column + across) != '.' { return none }
          model.rows[row - up][column + across] = letter
        }
      }
    }
  }

  if model.at(model.row, model.column) != '.' or not model.let_go() { return none }
  model
}

test "the model agrees with each of many changes, and each room can be built again" (seed: u32) {
  var rng = random.new(seed)
  size = 6 + rng.below(4)
  var scene = Blueprint.empty(size).build()
  tools = Shape.all.map(shape => Tool.place(shape)) + List.filled(4, Tool.take_out) + [:place_her]
  for _ in 0..80 {
    (tool, x, y) = (tools[rng.below(tools.size)], rng.below(size), rng.below(size))
    picture = picture_of(scene)

    // The model has one letter for each large kind, so it can't hold two of them.
    if tool is :place(shape) and drawing_of(shape).size > 1 {
      if scene.room.pieces.any(piece => piece.kind == shape.kind) { continue }
    }

    expected = model_after(Model.read(picture), tool, size - 1 - y, x)
    change = make_change(scene, tool, Cell { x, y }) catch _ {
      expect expected is none
      continue
    }

    scene = change.end
    expect picture_of(scene) == expected?.picture() and Blueprint.of(scene).build() == scene
  }
}
