// The flourishes that show what's happening to her and to the furniture.
import browser
import math { tau }
import ../grid { Cell }
import ./shapes { Pen, alarm, curve, disc, gold, ink, line, oval, placed, star }

// A ring round her, of which each stored turn fills a quarter. The fifth begins a second ring.
pub fn draw_dizziness(pen: Pen, quarters: F64, clock: F64) {
  if quarters <= 0.0 { return }
  pen.global_alpha = min(quarters * 4.0, 1.0)
  disc(pen, "rgb(255 250 235 / 0.6)", 0.0, 0.0, 0.68)
  for quarter in 0..quarters.ceil().to_int_clamped() {
    filled = min(quarters - F64(quarter), 1.0)
    radius = 0.68 + 0.16 * F64(quarter / 4)
    from = F64(quarter - 1) / 4.0 + 0.025
    curve(pen, ink, 0.14, 0.0, 0.0, radius, from: from, to: from + 0.2 * filled)
    curve(pen, gold, 0.09, 0.0, 0.0, radius, from: from, to: from + 0.2 * filled)

    orbit = clock * 5.0 + F64(quarter) * tau * 0.38
    (x, y) = (0.36 * orbit.cos(), 0.08 * orbit.sin() - 0.5)
    star(pen, "#f59e0b", x, y, 0.1 * filled, tilt: orbit)
  }
}

// Dust spreads from the origin, where something landed `age` seconds ago.
pub fn draw_dust(pen: Pen, age: F64) {
  spread = age / 0.3
  if not (0.0 < spread < 1.0) { return }
  color = "rgb(255 255 255 / {0.9 * (1.0 - spread)})"
  for side in [-1.0, 1.0] {
    disc(pen, color, side * (0.35 + 0.4 * spread), -0.12 * spread, 0.08 + 0.1 * spread)
    disc(pen, color, side * (0.25 + 0.3 * spread), -0.28 * spread, 0.05 + 0.06 * spread)
  }
}

// Outlines squares in red, leaving out the edges that they share. In play, they're the piece that
// would hit her. In the maker, they're a piece to take out, or a change that would be refused.
pub fn draw_warning(pen: Pen, cells: [Cell]) {
  for cell in cells {
    for side, (right, up) in [(0, 1), (1, 0), (0, -1), (-1, 0)] {
      if cells.has(Cell { x: cell.x + right, y: cell.y + up }) { continue }
      placed(pen, F64(cell.x), -F64(cell.y), F64(side) * tau / 4.0, () => {
        line(pen, alarm, 0.1, [(-0.5, -0.5), (0.5, -0.5)])
      })
    }
  }
}

// Multiples of an irrational number scatter the flakes evenly, with nothing to remember.
pub fn draw_confetti(pen: Pen, size: Int, clock: F64) {
  span = F64(size) - 0.4
  for flake in 0..70 {
    n = F64(flake)
    speed = 0.12 + 0.12 * (n * 0.318).floor_mod(1.0)
    x = (n * 0.618).floor_mod(1.0) * span - 0.3 + 0.12 * (clock * 2.0 + n).sin()
    y = (n * 0.414 + clock * speed).floor_mod(1.0) * span - span + 0.4
    flutter = 0.01 + 0.04 * (clock * 5.0 + n).sin().abs()
    oval(pen, "hsl({flake * 47} 85% 60%)", x, y, 0.08, flutter, tilt: clock * 2.0 + n)
  }
}
