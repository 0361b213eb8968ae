// Each kind of furniture, the right way up, with the middle of its squares at the origin.
import browser
import ../furniture { Kind }
import ./shapes { Pen, box, cream, curve, disc, gold, line, oval, star }

const wood = "#d99a5b"
const dark_wood = "#7c4a2a"
const jackets: List<Text> = ["#e2574c", "#3f7fd1", "#f2b134", "#3aa675", "#8e63c9"]

// `variety` picks the colors, so that two cushions can be told apart as they fall.
pub fn draw_piece(pen: Pen, kind: Kind, variety: Int) {
  match kind {
    :cupboard => draw_cupboard(pen)
    :toy_shelf => draw_toy_shelf(pen)
    :sofa => draw_seat(pen, 3, 176)
    :armchair => draw_seat(pen, 2, 14)
    :dresser => draw_dresser(pen)
    :mattress => draw_mattress(pen)
    :bookcase => draw_bookcase(pen)
    :atlas => draw_atlas(pen)
    :books => draw_books(pen, variety)
    :cushion => draw_cushion(pen, 280 + variety % 3 * 60)
    :drum => draw_drum(pen)
  }
}

fn draw_cupboard(pen: Pen) {
  box(pen, dark_wood, -0.5, -0.5, 1.0, 1.0, round: 0.03)
  box(pen, "#96603a", -0.35, -0.35, 0.7, 0.7)
  line(pen, dark_wood, 0.03, [(0.0, -0.35), (0.0, 0.35)])
  for x in [-0.08, 0.08] { disc(pen, wood, x, 0.02, 0.035) }
  draw_screws(pen)
}

fn draw_toy_shelf(pen: Pen) {
  box(pen, dark_wood, -0.5, -0.5, 1.0, 1.0, round: 0.03)
  box(pen, "#4b3a8c", -0.45, -0.43, 0.9, 0.82, round: 0.16)
  disc(pen, "#6a55b8", 0.0, -0.02, 0.38)
  box(pen, wood, -0.5, 0.37, 1.0, 0.13, round: 0.03)
  draw_screws(pen)
}

fn draw_screws(pen: Pen) {
  for (x, y) in [(-0.43, -0.43), (0.43, -0.43), (-0.43, 0.43), (0.43, 0.43)] {
    disc(pen, "#e8e4ee", x, y, 0.04)
    line(pen, dark_wood, 0.015, [(x - 0.02, y - 0.02), (x + 0.02, y + 0.02)])
  }
}

// A seat that's `length` squares long, with its back on the left.
fn draw_seat(pen: Pen, length: Int, hue: Int) {
  left = -F64(length) / 2.0
  (dark, cloth, light) = ("hsl({hue} 56% 36%)", "hsl({hue} 56% 45%)", "hsl({hue} 60% 60%)")
  for x in [left + 0.15, -left - 0.33] { box(pen, dark_wood, x, 0.8, 0.18, 0.2) }
  box(pen, cloth, left + 0.01, -0.99, 0.8, 1.8, round: 0.2)
  box(pen, light, left + 0.42, -0.97, 0.57, 1.1, round: 0.2)
  for y in [-0.68, -0.34] { disc(pen, cloth, left + 0.71, y, 0.045) }
  for seat in 1..length {
    box(pen, light, left + F64(seat), 0.01, 0.98, 0.46, round: 0.16)
    disc(pen, cloth, left + F64(seat) + 0.5, 0.21, 0.045)
  }

  box(pen, cloth, left + 0.01, 0.4, F64(length) - 0.02, 0.46, round: 0.12)
  line(pen, dark, 0.03, [(left + 0.15, 0.74), (-left - 0.15, 0.74)])
  disc(pen, dark, left + 0.68, 0.24, 0.3)
  curve(pen, cloth, 0.04, left + 0.68, 0.24, 0.16)
}

fn draw_dresser(pen: Pen) {
  for x in [-0.92, 0.7] { box(pen, dark_wood, x, 0.8, 0.22, 0.2) }
  box(pen, "#5b8fd6", -0.96, -0.95, 1.92, 1.83)
  box(pen, "#3f6db3", -0.99, -0.99, 1.98, 0.16)
  for y in [-0.73, -0.21, 0.31] {
    box(pen, "#8ab4ec", -0.83, y, 1.66, 0.44)
    for x in [-0.42, 0.42] { disc(pen, cream, x, y + 0.22, 0.07) }
  }
}

fn draw_mattress(pen: Pen) {
  box(pen, "#5d7fc7", -1.49, -0.49, 2.98, 0.98, round: 0.24)
  box(pen, "#fdfbff", -1.43, -0.43, 2.86, 0.86, round: 0.19)
  for stripe in 0..9 {
    box(pen, "#a9c1f2", -1.26 + F64(stripe) * 0.3, -0.43, 0.12, 0.86, round: 0.0)
  }

  for y in [-0.24, 0.24] { line(pen, "#5d7fc7", 0.03, [(-1.44, y), (1.44, y)]) }
}

fn draw_bookcase(pen: Pen) {
  box(pen, wood, -0.49, -0.99, 0.98, 1.98)
  for row in 0..3 {
    bottom = -0.37 + F64(row) * 0.63
    box(pen, "#9a6234", -0.4, bottom - 0.53, 0.8, 0.53, round: 0.02)
    for book in 0..4 {
      height = 0.34 + F64((book * 2 + row) % 3) * 0.06
      color = jackets[(book + row * 2) % jackets.size]
      box(pen, color, -0.38 + F64(book) * 0.19, bottom - height, 0.17, height, round: 0.02)
    }
  }
}

fn draw_atlas(pen: Pen) {
  box(pen, "#a8324a", -0.99, -0.49, 1.98, 0.98, round: 0.12)
  box(pen, "#c04760", -0.99, -0.36, 1.98, 0.2, round: 0.0)
  for x in [-0.82, -0.68, 0.62, 0.76] { box(pen, gold, x, -0.49, 0.06, 0.98, round: 0.0) }
  disc(pen, gold, 0.0, 0.0, 0.34)
  disc(pen, "#69b8ea", 0.0, 0.0, 0.29)
  oval(pen, "#63c082", -0.1, -0.06, 0.1, 0.16, tilt: 0.5)
  oval(pen, "#63c082", 0.13, 0.1, 0.1, 0.08)
}

fn draw_books(pen: Pen, variety: Int) {
  for i, left in [-0.46, -0.41, -0.48] {
    top = -0.49 + F64(i) * 0.33
    box(pen, jackets[(variety + i) % jackets.size], left, top, 0.9, 0.32)
    if i == 1 {
      box(pen, cream, left + 0.08, top + 0.06, 0.82, 0.2, round: 0.02)
      line(pen, "#dccba8", 0.015, [(left + 0.14, top + 0.16), (left + 0.87, top + 0.16)])
    } else {
      for x in [0.1, 0.76] { box(pen, cream, left + x, top, 0.04, 0.32, round: 0.0) }
      box(pen, cream, left + 0.28, top + 0.11, 0.34, 0.1)
    }
  }
}

fn draw_cushion(pen: Pen, hue: Int) {
  (edge, cloth) = ("hsl({hue} 62% 54%)", "hsl({hue} 82% 69%)")
  for (x, y) in [(-0.41, -0.41), (0.41, -0.41), (-0.41, 0.41), (0.41, 0.41)] {
    disc(pen, edge, x, y, 0.085)
  }

  box(pen, edge, -0.49, -0.49, 0.98, 0.98, round: 0.33)
  box(pen, cloth, -0.44, -0.44, 0.88, 0.86, round: 0.3)
  star(pen, "hsl({hue} 95% 86%)", 0.0, 0.01, 0.29)
  disc(pen, edge, 0.0, 0.01, 0.06)
}

fn draw_drum(pen: Pen) {
  box(pen, "#e2574c", -0.45, -0.4, 0.9, 0.8)
  cords = List.filled_by(7, i => (-0.42 + F64(i) * 0.14, if i % 2 == 0 { -0.32 } else { 0.32 }))
  line(pen, cream, 0.04, cords)
  for y in [-0.49, 0.31] { box(pen, "#2f5fae", -0.49, y, 0.98, 0.18, round: 0.07) }
  for (x, y) in cords { disc(pen, gold, x, y * 1.24, 0.04) }
}
