// Puts the room and all that's in it together, on a square canvas of any size.
import browser
import math { tau }
import ../frame { Frame, room_scale, time_to_fall }
import ../furniture { Piece }
import ../levels { Decor, Toy }
import ./child { draw_child }
import ./effects { draw_dizziness, draw_dust, draw_warning }
import ./pieces { draw_piece }
import ./shapes { Pen, placed }
import ./toys { draw_toy }
import ./walls { draw_walls }

// How much of the canvas's width is inside the room. style.css lines the columns up with this.
const room_share = 0.88
const quarter_turn = tau / 4.0

// It leaves the pen measuring in the room's squares, for anything that's drawn over it.
pub fn draw_picture(pen: Pen, decor: Decor, frame: Frame, clock: F64 = 0.0) {
  room = frame.room
  width = F64(pen.canvas.width)
  square = width * room_share / F64(room.size)
  pen.reset_transform()
  pen.clear_rect(0, 0, width, width)

  // From here on, the middle of the square at (x, y) is at (x, -y).
  middle = F64(room.size - 1) / 2.0
  pen.translate(width / 2.0, width / 2.0)
  pen.scale(square, square)
  pen.translate(-middle, middle)

  pen.save()
  tilt_room(pen, middle, frame.tilt)
  draw_room(pen, decor, frame)
  draw_landings(pen, frame)
  mark_culprit(pen, frame)
  pen.restore()

  child = frame.child
  toy = if frame.has_toy { some(decor.toy) } else { none }
  placed(pen, child.x, -child.y, 0.0, () => draw_dizziness(pen, frame.dizziness, clock))
  placed(pen, child.x, -child.y, child.spin * tau, () => draw_child(pen, child.mood, toy, clock))
}

fn tilt_room(pen: Pen, middle: F64, tilt: F64) {
  shrink = room_scale(tilt)
  pen.translate(middle, -middle)
  pen.rotate(tilt * quarter_turn)
  pen.scale(shrink, shrink)
  pen.translate(-middle, middle)
}

fn draw_room(pen: Pen, decor: Decor, frame: Frame) {
  room = frame.room
  middle = F64(room.size - 1) / 2.0
  angle = F64(room.turns) * quarter_turn
  placed(pen, middle, -middle, angle, () => draw_walls(pen, room.size, decor.hue, decor.window))
  for index, piece in room.pieces {
    (x, resting_y) = middle_of(piece)
    y = resting_y + frame.lift(index)
    placed(pen, x, -y, angle, () => draw_facing(pen, piece, angle, index))

    // The toy rolls round inside its shelf, and so stays upright.
    if piece.kind == :toy_shelf and not frame.has_toy {
      placed(pen, x, -y, -frame.tilt * quarter_turn, () => draw_toy(pen, decor.toy))
    }
  }
}

// A piece that hasn't turned, in its own squares.
pub fn draw_upright(pen: Pen, piece: Piece, toy: Toy, variety: Int) {
  (x, y) = middle_of(piece)
  placed(pen, x, -y, 0.0, () => {
    draw_facing(pen, piece, 0.0, variety)
    if piece.kind == :toy_shelf { draw_toy(pen, toy) }
  })
}

fn draw_facing(pen: Pen, piece: Piece, angle: F64, variety: Int) {
  if is_mirrored(piece, angle) { pen.scale(-1, 1) }
  draw_piece(pen, piece.kind, variety)
}

fn draw_landings(pen: Pen, frame: Frame) {
  for index, fall in frame.falls {
    if fall == 0 { continue }
    foot = frame.room.pieces[index].cells.min_by(cell => cell.y) else continue
    age = frame.seconds_falling - time_to_fall(fall)
    placed(pen, F64(foot.x), 0.5 - F64(foot.y), 0.0, () => draw_dust(pen, age))
  }
}

fn mark_culprit(pen: Pen, frame: Frame) {
  index = frame.culprit else return
  cells = frame.room.pieces[index].cells
  placed(pen, 0.0, -frame.lift(index), 0.0, () => draw_warning(pen, cells))
}

fn middle_of(piece: Piece) -> (F64, F64) {
  (halfway(piece.cells.map(cell => cell.x)), halfway(piece.cells.map(cell => cell.y)))
}

fn halfway(numbers: [Int]) -> F64 {
  sorted = numbers.sorted()
  F64(sorted[0] + sorted[sorted.size - 1]) / 2.0
}

// A seat is drawn with its back on the left, so it's mirrored if most of it is on its own right.
fn is_mirrored(piece: Piece, angle: F64) -> Bool {
  (x, y) = middle_of(piece)
  piece.cells.sum(cell => (F64(cell.x) - x) * angle.cos() - (F64(cell.y) - y) * angle.sin()) > 0.1
}
