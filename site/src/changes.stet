// What a player can do to a room in the maker, and why it may be refused.
import ./blueprint { Shape }
import ./furniture { Kind, Piece }
import ./grid { Cell }
import ./room { Room }
import ./scene { Fall, Scene, passes_through }

// Each of these is used on a square.
pub type Tool = place_her | place(Shape) | take_out

// The squares that it covers, if it's used on this one.
pub fn Tool.squares_from(self, square: Cell) -> List<Cell> {
  if self is :place(shape) { shape.at(square).cells } else { [square] }
}

pub type Objection =
  | sticks_out(Kind)
  | overlaps_her(Kind)
  | overlaps(placed: Kind, other: Kind)
  | in_her_way(Kind)
  | falls_on_her(Kind)
  | nothing_there

// A change that's allowed. `child` is where she is until the fall is over.
pub data Change { fall: Fall, child: Cell, end: Scene }

spec fn pieces_after(pieces: [Piece], tool: Tool, square: Cell) -> [Piece] {
  match tool {
    :place_her => pieces
    :place(shape) => {
      pieces.filter(other => shape.kind != :toy_shelf or other.kind != :toy_shelf)
        + [shape.at(square)]
    }
    :take_out => pieces.filter(piece => not piece.cells.has(square))
  }
}

pub fn make_change(scene: Scene, tool: Tool, square: Cell) -> Change fails Objection {
  require square.is_inside(scene.room.size)

  // Only what was asked for is put in or taken out, and then things only fall.
  claim if succeeds {
    result.fall.loose.size == scene.room.size
      and result.fall.loose.pieces == pieces_after(scene.room.pieces, tool, square)
      and result.end.room.fell_from(result.fall.loose)
  }

  claim if succeeds {
    result.child == (if tool == :place_her { square } else { scene.child })
      and result.end.child.x == result.child.x
      and result.end.has_dropped_from(result.child.y)
  }

  // Nothing is put on her, or falls on her.
  claim if succeeds {
    every i, piece in result.fall.loose.pieces {
      not passes_through(piece, result.end.room.pieces[i], result.child)
    }
  }

  child = if tool == :place_her { square } else { scene.child }
  pieces = match tool {
    :place_her => with_room_for_her(scene.room.pieces, square)
    :place(shape) => with_piece(scene, shape.at(square))
    :take_out => without_piece_at(scene.room.pieces, square)
  }

  room = Room.furnished(scene.room.size, pieces) else panic("these pieces were found to fit")
  fall = Fall(room)
  match fall.around(child) {
    :safe(end) => Change { fall, child, end }
    :hit(hit) => fail :falls_on_her(fall.loose.pieces[hit.index].kind)
  }
}

pub fn is_allowed(scene: Scene, tool: Tool, square: Cell) -> Bool {
  _ = make_change(scene, tool, square) catch _ { return false }
  true
}

fn with_room_for_her(pieces: [Piece], square: Cell) -> List<Piece> fails Objection {
  if pieces.first_where(piece => piece.cells.has(square)) is some(piece) {
    fail :in_her_way(piece.kind)
  }

  pieces
}

// A room has one shelf, so placing it again moves it.
fn with_piece(scene: Scene, piece: Piece) -> List<Piece> fails Objection {
  others = scene.room.pieces.filter(other => piece.kind != :toy_shelf or other.kind != :toy_shelf)
  if not piece.cells.all(cell => cell.is_inside(scene.room.size)) { fail :sticks_out(piece.kind) }
  if piece.cells.has(scene.child) { fail :overlaps_her(piece.kind) }
  if others.first_where(other => other.cells.any(cell => piece.cells.has(cell))) is some(other) {
    fail :overlaps(piece.kind, other.kind)
  }

  others + [piece]
}

fn without_piece_at(pieces: [Piece], square: Cell) -> List<Piece> fails Objection {
  if not pieces.any(piece => piece.cells.has(square)) { fail :nothing_there }
  pieces.filter(piece => not piece.cells.has(square))
}
