// The path that she would take, drawn over the room while the player is choosing.
import browser
import ../frame { Mood }
import ../run { Run }
import ../show { mid_cartwheel }
import ./child { draw_child }
import ./shapes { Pen, alarm, curve, disc, ink, line, placed }

const points_in_a_cartwheel = 16

pub fn draw_trail(pen: Pen, run: Run, clock: F64) {
  color = if run.refusal is none { ink } else { alarm }
  placed(pen, 0.0, 0.0, 0.0, () => draw_dots(pen, path_of(run), color, clock))

  landing = run.landing().child
  placed(pen, F64(landing.x), -F64(landing.y), 0.0, () => {
    if run.refusal == :blocked { draw_cross(pen, F64(run.move.way.step) * 0.7) }
    if run.steps.size > 1 {
      draw_ghost(pen, color, if run.gets_toy() { :proud } else { :wheeling })
    }
  })
}

// It begins at the edge of her square, so that no dots are drawn on her.
fn path_of(run: Run) -> List<(F64, F64)> {
  start = run.steps[0].child
  var points = List<(F64, F64)>()
  for number in 1..run.steps.size {
    for point in 1..=points_in_a_cartwheel {
      at = mid_cartwheel(run, number, F64(point) / F64(points_in_a_cartwheel))
      if (at.x - F64(start.x)).hypot(at.y - F64(start.y)) > 0.55 { points.push((at.x, -at.y)) }
    }
  }

  points
}

fn draw_dots(pen: Pen, path: [(F64, F64)], color: Str, clock: F64) {
  pen.set_line_dash([0.001, 0.22])
  pen.line_dash_offset = -0.5 * clock
  line(pen, "#ffffff", 0.14, path)
  line(pen, color, 0.09, path)
}

fn draw_ghost(pen: Pen, color: Str, mood: Mood) {
  disc(pen, "#ffffff", 0.0, 0.0, 0.48)
  curve(pen, color, 0.035, 0.0, 0.0, 0.48)
  pen.global_alpha = 0.55
  pen.scale(0.8, 0.8)
  draw_child(pen, mood, none, 0.0)
}

fn draw_cross(pen: Pen, x: F64) {
  disc(pen, "#ffffff", x, 0.0, 0.25)
  for slope in [-0.1, 0.1] {
    line(pen, alarm, 0.08, [(x - 0.1, slope), (x + 0.1, -slope)])
  }
}
