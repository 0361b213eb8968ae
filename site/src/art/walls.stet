// The empty playroom, the right way up, with its middle at the origin.
import browser
import ./shapes { Pen, box, cream, disc, line, oval, placed, polygon, star }

// As a share of the room's width.
pub const wall_thickness = 0.035

// The decorations are pale, so that nobody takes them for something to stand on.
pub fn draw_walls(pen: Pen, size: Int, hue: Int, window_x: F64) {
  half = F64(size) / 2.0
  draw_frame(pen, half, hue)
  draw_wallpaper(pen, size, hue)
  placed(pen, window_x, 1.0 - half, 0.0, () => draw_window(pen, hue))
  draw_bunting(pen, size, hue)
}

// The floor is wooden and the ceiling is white, which shows which way up the room is.
fn draw_frame(pen: Pen, half: F64, hue: Int) {
  thickness = 2.0 * half * wall_thickness
  outer = half + thickness
  box(pen, "hsl({hue} 45% 58%)", -outer, -outer, 2.0 * outer, 2.0 * outer, round: thickness / 2.0)
  box(pen, cream, -outer, -outer, 2.0 * outer, thickness, round: thickness / 3.0)
  box(pen, "#b9743f", -outer, half, 2.0 * outer, thickness, round: thickness / 3.0)
  for plank in 1..10 {
    box(pen, "#8f552b", -outer + F64(plank) * outer / 5.0, half, 0.025, thickness, round: 0.0)
  }
}

// The checks are the room's squares, so distances can be counted.
fn draw_wallpaper(pen: Pen, size: Int, hue: Int) {
  half = F64(size) / 2.0
  (light, dark) = ("hsl({hue} 70% 92%)", "hsl({hue} 62% 88%)")
  box(pen, light, -half, -half, F64(size), F64(size), round: 0.0)
  for row in 0..size {
    for column in row % 2..size by 2 {
      (x, y) = (F64(column) - half, F64(row) - half)
      box(pen, dark, x, y, 1.0, 1.0, round: 0.0)
      star(pen, light, x + 0.5, y + 0.5, 0.13)
    }
  }

  box(pen, "hsl({hue} 40% 40% / 0.16)", -half, -half, F64(size), 0.06, round: 0.0)
}

fn draw_window(pen: Pen, hue: Int) {
  box(pen, "#fffdf8", -0.85, 0.0, 1.7, 1.8, round: 0.1)
  box(pen, "#cfeafb", -0.75, 0.1, 1.5, 1.6)
  disc(pen, "#fff3b8", 0.33, 0.5, 0.22)
  oval(pen, "#ffffff", -0.25, 1.3, 0.34, 0.11)
  disc(pen, "#ffffff", -0.27, 1.2, 0.15)
  line(pen, "#fffdf8", 0.07, [(0.0, 0.1), (0.0, 1.7)])
  line(pen, "#fffdf8", 0.07, [(-0.75, 0.9), (0.75, 0.9)])
  for side in [-1.0, 1.0] {
    curtain = [(1.0, -0.05), (0.4, -0.05), (0.55, 0.6), (0.85, 1.15), (0.72, 1.9), (1.0, 1.9)]
    polygon(pen, "hsl({hue} 55% 81%)", curtain.map(((x, y)) => (side * x, y)))
  }

  line(pen, "hsl({hue} 35% 74%)", 0.06, [(-1.08, -0.05), (1.08, -0.05)])
}

fn draw_bunting(pen: Pen, size: Int, hue: Int) {
  half = F64(size) / 2.0
  knots = List.filled_by(2 * size + 1, i => {
    along = F64(i % size) / F64(size)
    (F64(i) / 2.0 - half, 0.1 - half + 1.2 * along * (1.0 - along))
  })

  for i in 1..knots.size {
    (left, right) = (knots[i - 1], knots[i])
    tip = ((left.0 + right.0) / 2.0, (left.1 + right.1) / 2.0 + 0.36)
    polygon(pen, "hsl({hue + i * 75} 75% 80%)", [left, right, tip])
  }

  line(pen, "#ffffff", 0.03, knots)
}
