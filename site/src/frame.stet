// One instant of the game, as it should be drawn. Unlike a scene, it can be between squares.
import math { pi }
import ./grid { Cell, Spin }
import ./room { Room }
import ./scene { Fall, Scene }

// In squares a second, each second.
const gravity = 44.0

pub type Mood = ready | wheeling | dizzy | scared | proud

// `spin` is in whole turns, clockwise.
pub data Figure { x: F64, y: F64, mood: Mood, spin: F64 = 0.0 }

pub fn Figure.at(cell: Cell, mood: Mood) -> Figure {
  Figure { x: F64(cell.x), y: F64(cell.y), mood }
}

pub data Frame {
  room: Room,
  child: Figure,
  has_toy: Bool = false,
  // The quarter turns that she has stored.
  dizziness: F64 = 0.0,
  // How far the room is into its next quarter, where 1 is clockwise and -1 is anticlockwise.
  tilt: F64 = 0.0,
  // While furniture is falling, `room` has where it will land, and this has how far each piece
  // falls.
  falls: List<Int> = [],
  seconds_falling: F64 = 0.0,
  // The piece that would hit her, which is marked in red.
  culprit: Int? = none,
}

pub fn Frame.still(scene: Scene, has_toy: Bool = false) -> Frame {
  child = Figure.at(scene.child, if has_toy { :proud } else { :ready })
  Frame { room: scene.room, child, has_toy }
}

// The room is `tilt` into its next quarter. She keeps her square, unless a wall that's swinging by
// would cross it, and then that wall pushes her just far enough.
pub fn Frame.turning(before: Scene, tilt: F64) -> Frame {
  (sine, cosine) = ((tilt * pi / 2.0).sin(), (tilt * pi / 2.0).cos())
  middle = F64(before.room.size - 1) / 2.0
  to_wall = F64(before.room.size) / 2.0 * room_scale(tilt)

  // She stays upright and full size, so a corner of her square meets the wall first.
  to_her_corner = (sine.abs() + cosine.abs()) / 2.0
  var child = Figure.at(before.child, :dizzy)
  for (out_x, out_y) in [(sine, cosine), (cosine, -sine), (-sine, -cosine), (-cosine, sine)] {
    past_wall = (child.x - middle) * out_x + (child.y - middle) * out_y + to_her_corner - to_wall
    if past_wall > 0.0 {
      child.x -= past_wall * out_x
      child.y -= past_wall * out_y
    }
  }

  Frame { room: before.room, child, tilt }
}

// The room shrinks as it tilts, so that its corners stay on the canvas.
pub fn room_scale(tilt: F64) -> F64 {
  angle = tilt * pi / 2.0
  1.0 / (angle.cos().abs() + angle.sin().abs())
}

// The room has turned a quarter since `before`, and its furniture has been falling for `seconds`.
pub fn Frame.falling(before: Scene, spin: Spin, seconds: F64) -> Frame {
  Frame.during(Fall(before.room.turned(spin)), Figure.at(before.child, :dizzy), seconds)
}

pub fn Frame.during(fall: Fall, child: Figure, seconds: F64) -> Frame {
  (loose, settled) = (fall.loose.pieces, fall.settled.pieces)
  falls = List.filled_by(loose.size, i => loose[i].cells[0].y - settled[i].cells[0].y)
  Frame { room: fall.settled, child, falls, seconds_falling: seconds }
}

// As in the rules, she keeps her square until all the furniture has landed.
pub fn Frame.bring_her_down(edit self, squares: Int) {
  since_settling = max(@seconds_falling - @time_to_settle(), 0.0)
  @child.y -= min(fallen_in(since_settling), F64(squares))
}

// How far a piece has still to fall. Everything falls at one rate, so nothing catches up with
// what's under it in the air.
pub fn Frame.lift(self, index: Int) -> F64 {
  fall = @falls.get(index) else return 0.0
  max(F64(fall) - fallen_in(@seconds_falling), 0.0)
}

pub fn Frame.time_to_settle(self) -> F64 { time_to_fall(@falls.max() else 0) }

pub fn fallen_in(seconds: F64) -> F64 { gravity * seconds * seconds / 2.0 }

pub fn time_to_fall(squares: Int) -> F64 { (2.0 * F64(squares) / gravity).sqrt() }
