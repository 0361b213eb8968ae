// One instant of the game, as it should be drawn. Unlike a scene, it can be between squares.
import ./grid { Cell }
import ./room { Room }
import ./scene { Scene }

pub type Mood = ready | wheeling | dizzy | scared | proud

// `spin` is in whole turns, clockwise.
pub data Figure { x: F64, y: F64, mood: Mood, spin: F64 = 0.0 }

pub fn Figure.at(cell: Cell, mood: Mood) -> Figure {
  Figure { x: F64(cell.x), y: F64(cell.y), mood }
}

pub data Frame { room: Room, child: Figure, has_toy: Bool = false }

pub fn Frame.still(scene: Scene, has_toy: Bool = false) -> Frame {
  child = Figure.at(scene.child, if has_toy { :proud } else { :ready })
  Frame { room: scene.room, child, has_toy }
}
