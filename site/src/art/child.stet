// The gymnast, who fills one square, with its middle at the origin.
import browser
import ../frame { Mood }
import ../levels { Toy }
import ./shapes { Pen, box, curve, disc, gold, ink, line, oval, placed, polygon, star }
import ./toys { draw_toy }

const skin = "#d99b6c"
const hair = "#46291f"
const leotard = "#e8336d"

// Where her right hand and foot are. The left ones mirror them.
table limbs(mood: Mood) -> ((F64, F64), (F64, F64)) {
  :ready    => ((0.35, -0.04), (0.1, 0.45))
  :wheeling => ((0.33, -0.37), (0.29, 0.41))
  :dizzy    => ((0.37, 0.05), (0.16, 0.45))
  :scared   => ((0.23, -0.4), (0.07, 0.45))
  :proud    => ((0.33, -0.35), (0.06, 0.45))
}

// `clock` is in seconds, and only makes her sway and blink.
pub fn draw_child(pen: Pen, mood: Mood, toy: Toy?, clock: F64) {
  (hand, foot) = limbs(mood)
  sway = if mood == :dizzy { 0.09 * (clock * 9.0).sin() } else { 0.025 * (clock * 2.5).sin() }
  for side in [-1.0, 1.0] {
    line(pen, skin, 0.085, [(side * 0.06, 0.2), (side * foot.0, foot.1)])
    oval(pen, leotard, side * (foot.0 + 0.015), foot.1 + 0.005, 0.065, 0.045)
    line(pen, skin, 0.07, [
      (side * 0.1, 0.0),
      (side * 0.25, hand.1 * 0.35),
      (side * hand.0, hand.1 + side * sway),
    ])
  }

  box(pen, leotard, -0.12, -0.06, 0.24, 0.3, round: 0.08)
  polygon(pen, leotard, [(-0.11, 0.14), (0.11, 0.14), (0.2, 0.28), (-0.2, 0.28)])
  star(pen, gold, 0.0, 0.09, 0.07)
  placed(pen, 0.0, -0.24, sway * 2.0, () => draw_head(pen, mood, clock))
  if toy is some(held) {
    placed(pen, hand.0 + 0.05, hand.1 + sway - 0.1, 0.2, () => {
      pen.scale(0.65, 0.65)
      draw_toy(pen, held)
    })
  }
}

fn draw_head(pen: Pen, mood: Mood, clock: F64) {
  for side in [-1.0, 1.0] {
    disc(pen, hair, side * 0.2, -0.16, 0.1)
    disc(pen, gold, side * 0.155, -0.125, 0.06)
  }

  disc(pen, hair, 0.0, -0.01, 0.215)
  oval(pen, skin, 0.0, 0.04, 0.19, 0.175)
  for side in [-1.0, 1.0] {
    oval(pen, hair, side * 0.085, -0.105, 0.12, 0.06, tilt: side * 0.5)
    disc(pen, "#e5806f", side * 0.125, 0.1, 0.036)
    placed(pen, side * 0.075, 0.03, 0.0, () => draw_eye(pen, mood, clock))
  }

  match mood {
    :ready | :wheeling => curve(pen, ink, 0.02, 0.0, 0.09, 0.055, from: 0.08, to: 0.42)
    :dizzy => line(pen, ink, 0.018, [(-0.05, 0.15), (-0.02, 0.13), (0.02, 0.15), (0.05, 0.13)])
    :scared => oval(pen, ink, 0.0, 0.145, 0.028, 0.036)
    :proud => curve(pen, ink, 0.045, 0.0, 0.11, 0.035, from: 0.04, to: 0.46)
  }
}

fn draw_eye(pen: Pen, mood: Mood, clock: F64) {
  match mood {
    :dizzy => line(pen, ink, 0.013, spiral(clock * 10.0))
    :proud => curve(pen, ink, 0.02, 0.0, 0.015, 0.032, from: 0.52, to: 0.98)
    :scared => {
      disc(pen, "#ffffff", 0.0, 0.0, 0.05)
      disc(pen, ink, 0.0, -0.02, 0.024)
    }
    :ready if clock.floor_mod(3.5) > 3.38 => line(pen, ink, 0.018, [(-0.025, 0.0), (0.025, 0.0)])
    :ready | :wheeling => {
      oval(pen, ink, 0.0, 0.0, 0.027, 0.034)
      disc(pen, "#ffffff", 0.008, -0.012, 0.01)
    }
  }
}

fn spiral(twist: F64) -> List<(F64, F64)> {
  List.filled_by(20, i => {
    (angle, reach) = (twist + F64(i) * 0.6, F64(i) * 0.0028)
    (reach * angle.cos(), reach * angle.sin())
  })
}
