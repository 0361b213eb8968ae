import ./layout
import ./run { Move }
import ./scene { Scene, Way }

// Tests write a picture on one line, with a space after each row.
pub fn scene_of(picture: Str) -> Scene {
  layout.parse(picture.replace(" ", "\n")) else panic("the picture isn't of a scene at rest")
}

pub fn picture_of(scene: Scene) -> Text { layout.print(scene).replace("\n", " ") }

// Reads moves such as "3 left, 2 right".
pub fn moves_of(text: Str) -> List<Move> {
  text.split_text(", ").list().map(move => {
    [count, way] = move.words().list() else panic("a move has a count and a way")
    Move {
      way: Way.from_name(way) else panic("that isn't a way"),
      count: count.to_int() else panic("that isn't a count"),
    }
  })
}
