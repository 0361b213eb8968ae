// What the maker offers, in its panel and under the pointer.
import browser
import ../changes { Tool }
import ../grid { Cell }
import ../levels { Toy }
import ../room { Room }
import ./child { draw_child }
import ./effects { draw_warning }
import ./picture { draw_upright }
import ./shapes { Pen, placed }
import ./toys { draw_toy }

// Fills a square canvas with what the tool places.
pub fn draw_sample(pen: Pen, tool: Tool, toy: Toy) {
  cells = tool.squares_from(Cell { x: 0, y: 0 })
  (right, top) = (cells.map(cell => cell.x).max() else 0, cells.map(cell => cell.y).max() else 0)
  fit(pen, F64(max(right, top)) + 1.45)
  pen.translate(-F64(right) / 2.0, F64(top) / 2.0)
  draw_placed(pen, tool, Cell { x: 0, y: 0 }, toy, 0)
}

pub fn draw_toy_sample(pen: Pen, toy: Toy) {
  fit(pen, 1.0)
  draw_toy(pen, toy)
}

// Shows what the tool would do at a square, over the picture of the room.
pub fn draw_aim(pen: Pen, room: Room, tool: Tool, square: Cell, toy: Toy, is_allowed: Bool) {
  pen.global_alpha = 0.6
  draw_placed(pen, tool, square, toy, room.pieces.size)
  pen.global_alpha = 1.0
  if tool == :take_out {
    draw_warning(pen, room.pieces.first_where(piece => piece.cells.has(square))?.cells else [])
  } else if not is_allowed {
    draw_warning(pen, tool.squares_from(square))
  }
}

fn draw_placed(pen: Pen, tool: Tool, square: Cell, toy: Toy, variety: Int) {
  match tool {
    :place_her =>
      placed(pen, F64(square.x), -F64(square.y), 0.0, () => { draw_child(pen, :ready, none, 0.0) })
    :place(shape) => draw_upright(pen, shape.at(square), toy, variety)
    :take_out => {}
  }
}

// Clears the canvas, and makes it this many squares wide, with the origin in the middle.
fn fit(pen: Pen, squares: F64) {
  width = F64(pen.canvas.width)
  pen.reset_transform()
  pen.clear_rect(0, 0, width, width)
  pen.translate(width / 2.0, width / 2.0)
  pen.scale(width / squares, width / squares)
}
