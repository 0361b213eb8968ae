import ./layout
import ./scene { Scene }

// Tests write a picture on one line, with a space after each row.
pub fn scene_of(picture: Str) -> Scene {
  layout.parse(picture.replace(" ", "\n")) else panic("the picture isn't of a scene at rest")
}

pub fn picture_of(scene: Scene) -> Text { layout.print(scene).replace("\n", " ") }
