// A square room that turns a quarter at a time, and whose furniture then falls.
import ./furniture { Piece, fell_straight, fits, is_held_up }
import ./grid { Cell, Spin }

pub type Room {
  pub readonly size: Int,
  pub readonly pieces: List<Piece>,
  // How far the room has turned in all, in clockwise quarters.
  pub readonly turns: Int,
}
  // Furniture never overlaps, and never leaves the room.
  claim fits(@pieces, @size)
  claim every piece in @pieces { piece.cells.size > 0 }

// Returns none if the pieces don't fit.
pub fn Room.furnished(size: Int, pieces: [Piece]) -> Room? {
  for i, piece in pieces {
    if piece.cells.is_empty() { return none }
    if not piece.cells.all(cell => cell.is_inside(size) and not is_taken(pieces, cell, i)) {
      return none
    }
  }

  Room { size, pieces, turns: 0 }
}

// Whether a piece other than the one at `except` is in this square.
fn is_taken(pieces: [Piece], cell: Cell, except: Int) -> Bool {
  claim result == any j in 0..pieces.size { j != except and pieces[j].cells.has(cell) }

  for j, piece in pieces {
    if j != except and piece.cells.has(cell) { return true }
  }

  false
}

pub fn Room.is_free(self, cell: Cell) -> Bool {
  cell.is_inside(@size) and not @pieces.any(piece => piece.cells.has(cell))
}

// The room just after a quarter turn, before anything has fallen.
pub fn Room.turned(self, spin: Spin) -> Room {
  claim result.size == @size and result.turns == @turns + spin.sign
  claim result.pieces == @pieces.map(piece => piece.turned(@size, spin))

  Room {
    size: @size,
    pieces: @pieces.map(piece => piece.turned(@size, spin)),
    turns: @turns + spin.sign,
  }
}

pub spec fn Room.is_settled(self) -> Bool {
  every i in 0..@pieces.size { is_held_up(@pieces, i) }
}

// Nothing was lost, added, bent or moved, except by falling.
pub spec fn Room.fell_from(self, before: Room) -> Bool {
  @size == before.size
    and @turns == before.turns
    and @pieces.size == before.pieces.size
    and every i in 0..@pieces.size { fell_straight(before.pieces[i], @pieces[i]) }
}

// Every fall makes this smaller, which is why the falling comes to an end.
spec fn total_height(pieces: [Piece]) -> Int { pieces.sum(piece => piece.cells[0].y.abs()) }

// The room once everything loose has fallen as far as it can.
pub fn Room.settled(self) -> Room {
  claim result.is_settled() and result.fell_from(self)
  claim terminates

  var room = self
  loop {
    // Many falls of one square add up to one straight fall for each piece.
    invariant room.fell_from(self)
    decreases total_height(room.pieces)

    index = room.next_to_fall() else return room
    room.lower(index)
  }
}

fn Room.next_to_fall(self) -> Int? {
  claim if result is some(i) {
    0 <= i < @pieces.size and not is_held_up(@pieces, i)
  } else {
    @is_settled()
  }

  for i, piece in @pieces {
    if piece.kind.is_loose
        and piece.cells.all(cell => cell.y > 0 and not is_taken(@pieces, cell.below(), i)) {
      return i
    }
  }

  none
}

fn Room.lower(edit self, index: Int) {
  proved require 0 <= index < @pieces.size and not is_held_up(@pieces, index)
  claim @fell_from(old self)
  claim 0 <= total_height(@pieces) < total_height(old @pieces)

  @pieces[index] = @pieces[index].lowered()
}
