// Flat shapes that everything else is drawn from. One unit is one square of the room, and y runs
// down, as it does on a canvas.
import browser
import math { tau }

pub type Pen = CanvasRenderingContext2D

pub const ink = "#3a2647"
pub const cream = "#fff6e3"
pub const alarm = "#e11d2e"
pub const gold = "#ffcf4a"

pub fn box(pen: Pen, color: Str, x: F64, y: F64, width: F64, height: F64, round: F64 = 0.05) {
  pen.fill_style = color
  pen.begin_path()
  pen.round_rect(x, y, width, height, [round])
  pen.fill()
}

pub fn oval(pen: Pen, color: Str, x: F64, y: F64, across: F64, down: F64, tilt: F64 = 0.0) {
  pen.fill_style = color
  pen.begin_path()
  pen.ellipse(x, y, across, down, tilt, 0, tau)
  pen.fill()
}

pub fn disc(pen: Pen, color: Str, x: F64, y: F64, radius: F64) {
  oval(pen, color, x, y, radius, radius)
}

pub fn polygon(pen: Pen, color: Str, corners: [(F64, F64)]) {
  pen.fill_style = color
  pen.begin_path()
  for (x, y) in corners { pen.line_to(x, y) }
  pen.fill()
}

pub fn star(pen: Pen, color: Str, x: F64, y: F64, radius: F64, tilt: F64 = 0.0) {
  corners = List.filled_by(10, i => {
    angle = tilt + F64(i) * tau / 10.0
    reach = if i % 2 == 0 { radius } else { radius * 0.48 }
    (x + reach * angle.sin(), y - reach * angle.cos())
  })

  polygon(pen, color, corners)
}

pub fn line(pen: Pen, color: Str, width: F64, points: [(F64, F64)]) {
  pen.begin_path()
  for (x, y) in points { pen.line_to(x, y) }
  stroke(pen, color, width)
}

// Part of a circle. `from` and `to` are in whole turns, clockwise from three o'clock.
pub fn curve(
  pen: Pen,
  color: Str,
  width: F64,
  x: F64,
  y: F64,
  radius: F64,
  from: F64 = 0.0,
  to: F64 = 1.0,
) {
  pen.begin_path()
  pen.arc(x, y, radius, from * tau, to * tau)
  stroke(pen, color, width)
}

fn stroke(pen: Pen, color: Str, width: F64) {
  pen.stroke_style = color
  pen.line_width = width
  pen.line_cap = :round
  pen.line_join = :round
  pen.stroke()
}

// Runs `draw` with the origin moved and turned, and then puts the pen back as it was.
pub fn placed(pen: Pen, x: F64, y: F64, angle: F64, draw: fn()) {
  pen.save()
  pen.translate(x, y)
  pen.rotate(angle)
  draw()
  pen.restore()
}
