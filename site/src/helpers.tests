import random
import ./blueprint { Blueprint, Shape }
import ./changes { Tool, make_change }
import ./design { Design }
import ./grid { Cell }
import ./letters
import ./link
import ./run { Move }
import ./scene { Scene, Way }

// Tests write a picture on one line, with a space after each row.
pub fn scene_of(picture: Str) -> Scene {
  letters.parse(picture.replace(" ", "\n")) else panic("the picture isn't of a scene at rest")
}

pub fn picture_of(scene: Scene) -> Text { letters.print(scene).replace("\n", " ") }

// Reads moves such as "3 left, 2 right".
pub fn moves_of(text: Str) -> List<Move> {
  text.split_text(", ").list().map(move => {
    [count, way] = move.words().list() else panic("a move has a count and a way")
    Move {
      way: Way.from_name(way) else panic("that isn't a way"),
      count: count.to_int() else panic("that isn't a count"),
    }
  })
}

// Reads a square such as "C5".
pub fn square_of(name: Str) -> Cell { Cell { x: Int(name[0] - 'A'), y: Int(name[1] - '1') } }

// Uses each tool in turn on a room. A step such as "sofa_left C5" or "her F1" places something, and
// "out A1" takes it out.
pub fn changed(start: Scene, steps: Str) -> Scene {
  var scene = copy start
  for step in steps.split_text(", ") {
    (tool, square) = step_of(step)
    scene = make_change(scene, tool, square).end
  }

  scene
}

pub fn step_of(step: Str) -> (Tool, Cell) {
  [name, square] = step.words().list() else panic("a step has a tool and a square")
  tool: Tool = match name {
    "her" => :place_her
    "out" => :take_out
    else => :place(Shape.from_name(name) else panic("that isn't a shape"))
  }

  (tool, square_of(square))
}

pub fn made(size: Int, steps: Str) -> Scene { changed(Blueprint.empty(size).build(), steps) }

// In a room 9 wide, play could reach over 7,000 scenes from here.
pub const tangle =
  "her F1, cupboard E4, cupboard F7, cupboard I7, bookcase A1, books B1, books D1, "
    + "drum C1, cushion H1, cushion I8, toy_shelf B9"

// A picture of a room that's too tangled to check, though three runs win it.
pub const winnable_tangle =
  "..#...#.b .##..b#.c #.d.bbdb* ..#cc###. bc#cdbd#c #b.dcbdcc #bbccbc#b .######## @........"

// The address that opens a room.
pub fn link_to(design: Design) -> Text { "/#{link.fragment_for(design)}" }

// Draws a step for a random session, in proportion to its weight.
pub fn draw_step<Step: Copy>(edit rng: random.Rng, steps: [Step], weight: fn(Step) -> Int) -> Step {
  weighted = steps.flat_map(step => List.filled(weight(step), step))
  weighted[rng.below(weighted.size)]
}
