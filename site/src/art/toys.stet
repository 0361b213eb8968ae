// The toys, each small enough for its shelf, with its middle at the origin.
import browser
import ../levels { Toy }
import ./shapes { Pen, box, cream, disc, gold, ink, line, oval, polygon }

const red = "#f0594f"
const sky = "#7fd0f5"

pub fn draw_toy(pen: Pen, toy: Toy) {
  match toy {
    :teddy => draw_teddy(pen)
    :rabbit => draw_rabbit(pen)
    :duck => draw_duck(pen)
    :rocket => draw_rocket(pen)
    :boat => draw_boat(pen)
    :robot => draw_robot(pen)
  }
}

fn draw_teddy(pen: Pen) {
  fur = "#eba94f"
  for x in [-0.15, 0.15] {
    disc(pen, fur, x, -0.22, 0.08)
    disc(pen, cream, x, -0.22, 0.04)
  }

  draw_soft_body(pen, fur, cream)
}

fn draw_rabbit(pen: Pen) {
  pink = "#ffc2d4"
  for x in [-0.09, 0.09] {
    oval(pen, cream, x, -0.27, 0.06, 0.13, tilt: x * 2.0)
    oval(pen, pink, x, -0.27, 0.028, 0.09, tilt: x * 2.0)
  }

  draw_soft_body(pen, cream, pink)
}

fn draw_soft_body(pen: Pen, fur: Str, patch: Str) {
  oval(pen, fur, 0.0, 0.19, 0.17, 0.17)
  disc(pen, patch, 0.0, 0.21, 0.09)
  oval(pen, fur, 0.0, -0.08, 0.18, 0.155)
  oval(pen, patch, 0.0, -0.02, 0.07, 0.055)
  disc(pen, ink, 0.0, -0.04, 0.024)
  for side in [-1.0, 1.0] {
    oval(pen, fur, side * 0.2, 0.14, 0.1, 0.055, tilt: side * 0.4)
    disc(pen, fur, side * 0.16, 0.3, 0.075)
    disc(pen, ink, side * 0.075, -0.11, 0.02)
    polygon(pen, red, [(0.0, 0.085), (side * 0.09, 0.04), (side * 0.09, 0.13)])
  }
}

fn draw_duck(pen: Pen) {
  oval(pen, "#ff8a3c", -0.25, -0.06, 0.1, 0.045)
  polygon(pen, gold, [(0.1, 0.08), (0.34, -0.04), (0.28, 0.22)])
  oval(pen, gold, 0.02, 0.18, 0.27, 0.18)
  disc(pen, gold, -0.08, -0.1, 0.16)
  oval(pen, "#f0ad26", 0.07, 0.17, 0.13, 0.08, tilt: -0.3)
  disc(pen, ink, -0.13, -0.14, 0.025)
}

fn draw_rocket(pen: Pen) {
  polygon(pen, red, [
    (0.0, -0.08), (0.24, 0.2), (0.24, 0.36), (0.0, 0.2), (-0.24, 0.36), (-0.24, 0.2),
  ])
  oval(pen, gold, 0.0, 0.27, 0.06, 0.09)
  oval(pen, cream, 0.0, -0.02, 0.15, 0.29)
  polygon(pen, red, [(0.0, -0.38), (0.125, -0.19), (-0.125, -0.19)])
  disc(pen, ink, 0.0, -0.04, 0.08)
  disc(pen, sky, 0.0, -0.04, 0.06)
}

fn draw_boat(pen: Pen) {
  line(pen, gold, 0.03, [(0.0, -0.33), (0.0, 0.2)])
  polygon(pen, cream, [(0.03, -0.32), (0.3, 0.12), (0.03, 0.12)])
  polygon(pen, sky, [(-0.03, -0.22), (-0.25, 0.12), (-0.03, 0.12)])
  polygon(pen, red, [(-0.33, 0.17), (0.33, 0.17), (0.21, 0.36), (-0.21, 0.36)])
  for x in [-0.13, 0.0, 0.13] { disc(pen, cream, x, 0.26, 0.03) }
}

fn draw_robot(pen: Pen) {
  tin = "#c9d8e8"
  line(pen, tin, 0.025, [(0.0, -0.33), (0.0, 0.0)])
  disc(pen, red, 0.0, -0.33, 0.04)
  box(pen, tin, -0.16, -0.25, 0.32, 0.22)
  for side in [-1.0, 1.0] {
    disc(pen, ink, side * 0.07, -0.15, 0.035)
    line(pen, tin, 0.06, [(0.0, 0.05), (side * 0.24, 0.05), (side * 0.26, 0.18)])
    line(pen, tin, 0.09, [(side * 0.08, 0.2), (side * 0.08, 0.32)])
  }

  box(pen, red, -0.16, 0.0, 0.32, 0.25)
  disc(pen, gold, 0.0, 0.12, 0.06)
}
