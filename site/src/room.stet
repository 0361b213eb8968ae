// A square room that turns a quarter at a time, and whose furniture then falls.
import ./furniture { Piece, can_fall_together, fell_straight, fits, is_held_up, keeps_order }
import ./grid { Cell, Spin }

part proofs/room

pub type Room {
  pub readonly size: Int,
  pub readonly pieces: List<Piece>,
  // How far the room has turned in all, in clockwise quarters.
  pub readonly turns: Int,
}
  // Furniture never overlaps, and never leaves the room.
  claim fits(@pieces, @size)
  claim every piece in @pieces { piece.cells.size > 0 }

// Returns none if the pieces don't fit.
pub fn Room.furnished(size: Int, pieces: [Piece]) -> Room? {
  claim (result is not none)
    == (fits(pieces, size) and every piece in pieces { piece.cells.size > 0 })
  claim if result is some(room) {
    room.size == size and room.pieces == pieces and room.turns == 0
  }

  for i, piece in pieces {
    if piece.cells.is_empty() { return none }
    if not piece.cells.all(cell => cell.is_inside(size) and not is_taken(pieces, cell, i)) {
      return none
    }
  }

  Room { size, pieces, turns: 0 }
}

// Whether a piece other than the one at `except` is in this square.
fn is_taken(pieces: [Piece], cell: Cell, except: Int) -> Bool {
  claim result == any j in 0..pieces.size { j != except and pieces[j].cells.has(cell) }

  for j, piece in pieces {
    if j != except and piece.cells.has(cell) { return true }
  }

  false
}

pub fn Room.is_free(self, cell: Cell) -> Bool {
  claim result
    == (cell.is_inside(@size) and every piece in @pieces {
      every part in piece.cells { part != cell }
    })

  cell.is_inside(@size) and not @pieces.any(piece => piece.cells.has(cell))
}

// The room just after a quarter turn, before anything has fallen.
pub fn Room.turned(self, spin: Spin) -> Room {
  claim result.size == @size and result.turns == @turns + spin.sign
  claim result.pieces == @pieces.map(piece => piece.turned(@size, spin))

  Room {
    size: @size,
    pieces: @pieces.map(piece => piece.turned(@size, spin)),
    turns: @turns + spin.sign,
  }
}

// Nothing can fall, alone or with others, so pieces can't hold each other up in mid-air.
pub spec fn Room.is_settled(self) -> Bool {
  every group: List<Bool> {
    if can_fall_together(@pieces, group) { not group.has(true) }
  }
}

// Nothing was lost, added, bent or moved, except by falling through empty squares.
pub spec fn Room.fell_from(self, before: Room) -> Bool {
  @size == before.size
    and @turns == before.turns
    and @pieces.size == before.pieces.size
    and every i in 0..@pieces.size { fell_straight(before.pieces[i], @pieces[i]) }
    and keeps_order(before.pieces, @pieces)
}

// The two have the same pieces in the same places, though they may list them in another order.
pub spec fn Room.is_like(self, other: Room) -> Bool {
  @size == other.size
    and (every piece in @pieces { other.pieces.has(piece) })
    and every piece in other.pieces { @pieces.has(piece) }
}

// Every fall makes this smaller, which is why the falling comes to an end.
spec fn total_height(pieces: [Piece]) -> Int { pieces.sum(piece => piece.cells[0].y.abs()) }

// The room once everything loose has fallen as far as it can.
pub fn Room.settled(self) -> Room {
  claim result.is_settled() and result.fell_from(self)
  claim terminates

  var room = self
  loop {
    // Many falls of one square add up to one straight fall for each piece.
    invariant room.fell_from(self)
    decreases total_height(room.pieces)

    group = room.unsupported()
    if not group.has(true) { return room }
    room.lower(group)
  }
}

// Marks all that can fall. It starts with everything loose, and strikes out whatever is on the
// floor or on an unmarked piece.
fn Room.unsupported(self) -> List<Bool> {
  claim can_fall_together(@pieces, result) and @has_all_that_can_fall(result)

  var group = @pieces.map(piece => piece.kind.is_loose)
  loop {
    // Nothing that's struck out is in any group that can fall.
    invariant @has_all_that_can_fall(group)
    decreases group.count(is_marked => is_marked)

    spec before = group.count(is_marked => is_marked)
    var has_changed = false
    for i, piece in @pieces {
      invariant group.count(is_marked => is_marked) <= before - Int(has_changed)
      invariant has_changed or every k in 0..i { not (group[k] and @is_caught(@pieces[k], group)) }

      if group[i] and @is_caught(piece, group) {
        group[i] = false
        has_changed = true
      }
    }

    if not has_changed { return group }
  }
}

spec fn Room.has_all_that_can_fall(self, marked: [Bool]) -> Bool {
  marked.size == @pieces.size and every group: List<Bool> {
    if can_fall_together(@pieces, group) {
      every i in 0..group.size { marked[i] or not group[i] }
    }
  }
}

// Whether some part of the piece is on the floor, or on a piece that's outside the group.
fn Room.is_caught(self, piece: Piece, group: [Bool]) -> Bool {
  proved require group.size == @pieces.size
  claim result == any cell in piece.cells {
    cell.y <= 0 or any j in 0..@pieces.size { not group[j] and @pieces[j].cells.has(cell.below()) }
  }

  for cell in piece.cells {
    if cell.y <= 0 { return true }
    under = cell.below()
    for j, other in @pieces {
      if not group[j] and other.cells.has(under) { return true }
    }
  }

  false
}

fn Room.lower(edit self, group: [Bool]) {
  proved require can_fall_together(@pieces, group) and group.has(true)
  claim @fell_from(old self)
  claim 0 <= total_height(@pieces) < total_height(old @pieces)

  @pieces =
    List.filled_by(group.size, i => if group[i] { @pieces[i].lowered() } else { @pieces[i] })
}
