// A square room that turns a quarter at a time, and whose furniture then falls.
import ./furniture { Piece, can_fall_together, fell_straight, fits, is_held_up, keeps_order }
import ./grid { Cell, Spin }

part proofs/room

pub type Room {
  pub readonly size: Int,
  pub readonly pieces: List<Piece>,
  // How far the room has turned in all, in clockwise quarters.
  pub readonly turns: Int,
}
  // Furniture never overlaps, and never leaves the room.
  claim fits(@pieces, @size)
  claim every piece in @pieces { piece.cells.size > 0 }

// Returns none if the pieces don't fit.
pub fn Room.furnished(size: Int, pieces: [Piece]) -> Room? {
  claim (result is not none)
    == (fits(pieces, size) and every piece in pieces { piece.cells.size > 0 })
  claim if result is some(room) {
    room.size == size and room.pieces == pieces and room.turns == 0
  }

  for i, piece in pieces {
    if piece.cells.is_empty() { return none }
    if not piece.cells.all(cell => cell.is_inside(size) and not is_taken(pieces, cell, i)) {
      return none
    }
  }

  Room { size, pieces, turns: 0 }
}

// Whether a piece other than the one at `except` is in this square.
fn is_taken(pieces: [Piece], cell: Cell, except: Int) -> Bool {
  claim result == any j in 0..pieces.size { j != except and pieces[j].cells.has(cell) }

  for j, piece in pieces {
    if j != except and piece.cells.has(cell) { return true }
  }

  false
}

pub fn Room.is_free(self, cell: Cell) -> Bool {
  claim result
    == (cell.is_inside(@size) and every piece in @pieces {
      every part in piece.cells { part != cell }
    })

  cell.is_inside(@size) and not @pieces.any(piece => piece.cells.has(cell))
}

// The room just after a quarter turn, before anything has fallen.
pub fn Room.turned(self, spin: Spin) -> Room {
  claim result.size == @size and result.turns == @turns + spin.sign
  claim result.pieces == @pieces.map(piece => piece.turned(@size, spin))

  Room {
    size: @size,
    pieces: @pieces.map(piece => piece.turned(@size, spin)),
    turns: @turns + spin.sign,
  }
}

// Nothing can fall, alone or with others, so pieces can't hold each other up in mid-air.
pub spec fn Room.is_settled(self) -> Bool {
  every group: List<Bool> {
    if can_fall_together(@pieces, group) { not group.has(true) }
  }
}

// Nothing was lost, added, bent or moved, except by falling through empty squares.
pub spec fn Room.fell_from(self, before: Room) -> Bool {
  @size == before.size
    and @turns == before.turns
    and @pieces.size == before.pieces.size
    and every i in 0..@pieces.size { fell_straight(before.pieces[i], @pieces[i]) }
    and keeps_order(before.pieces, @pieces)
}

// The two have the same pieces in the same places, though they may list them in another order.
pub spec fn Room.is_like(self, other: Room) -> Bool {
  @size == other.size
    and (every piece in @pieces { other.pieces.has(piece) })
    and every piece in other.pieces { @pieces.has(piece) }
}

// The room once everything loose has fallen as far as it can.
pub fn Room.settled(self) -> Room {
  claim result.is_settled() and result.fell_from(self)
  claim terminates

  drops = @drops()
  pieces = List.filled_by(@pieces.size, i => @pieces[i].lowered(drops[i]))
  prove every group: List<Bool> {
    if can_fall_together(pieces, group) { not group.has(true) }
  } by {
    nothing_falls_further(self, drops, pieces, group)
  }

  Room { size: @size, pieces, turns: @turns }
}

// How far each piece falls. It starts with everything loose falling too far, and goes up the
// columns, holding back whatever would sink into the floor or the piece under it.
fn Room.drops(self) -> List<Int> {
  claim @allows(result) and @is_upper_bound(result)
  claim terminates

  columns = @columns()
  var drops = @pieces.map(piece => if piece.kind.is_loose { @size } else { 0 })
  loop {
    invariant @is_upper_bound(drops)
    decreases drops.sum()

    spec before = drops
    var has_changed = false
    for x, column in columns {
      invariant @is_upper_bound(drops) and drops.sum() <= before.sum() - Int(has_changed)
      invariant has_changed or every k in 0..x { is_stacked(columns[k], drops, @size) }

      var top_of_pile = 0
      for y, index in column {
        invariant has_changed or every k in 0..x { is_stacked(columns[k], drops, @size) }
        invariant has_changed or is_stacked(column, drops, y)
        invariant has_changed or every lower in 0..y {
          column[lower] == nothing or lower - drops[column[lower]] < top_of_pile
        }

        // Whatever is higher up this column has to land on the pile so far.
        invariant 0 <= top_of_pile <= y and every other: List<Int> {
          every upper in y..@size {
            if @allows(other) and column[upper] != nothing {
              upper - other[column[upper]] >= top_of_pile
            }
          }
        }

        if index == nothing { continue }
        if y - drops[index] < top_of_pile {
          drops[index] = y - top_of_pile
          has_changed = true
        }

        top_of_pile = y - drops[index] + 1
      }
    }

    if not has_changed { return drops }
  }
}

// If each piece fell this far, none would be in the floor, or in or below what it was above.
spec fn Room.allows(self, drops: [Int]) -> Bool {
  drops.size == @pieces.size and every i in 0..@pieces.size {
    drops[i] >= 0
      and (@pieces[i].kind.is_loose or drops[i] == 0)
      and every upper in @pieces[i].cells {
        drops[i] <= upper.y and every j in 0..@pieces.size {
          every lower in @pieces[j].cells {
            if upper.x == lower.x and upper.y > lower.y { upper.y - drops[i] > lower.y - drops[j] }
          }
        }
      }
  }
}

// No piece could fall further than this.
spec fn Room.is_upper_bound(self, bound: [Int]) -> Bool {
  bound.size == @pieces.size
    and (every i in 0..bound.size {
      bound[i] >= 0 and (@pieces[i].kind.is_loose or bound[i] == 0)
    })
    and every drops: List<Int> {
      if @allows(drops) {
        every i in 0..bound.size { drops[i] <= bound[i] }
      }
    }
}

// Below `height`, the column's squares would keep their order, and stay above the floor.
spec fn is_stacked(column: [Int], drops: [Int], height: Int) -> Bool {
  every y in 0..min(height, column.size) {
    if 0 <= column[y] < drops.size {
      drops[column[y]] <= y and every lower in 0..y {
        if 0 <= column[lower] < drops.size { y - drops[column[y]] > lower - drops[column[lower]] }
      }
    }
  }
}

const nothing = -1

// For each column, from the floor up, the index of the piece that's in each square.
fn Room.columns(self) -> List<List<Int>> {
  claim result.size == @size and every x in 0..@size { result[x].size == @size }
  claim every i in 0..@pieces.size {
    every cell in @pieces[i].cells { result[cell.x][cell.y] == i }
  }

  claim every x in 0..@size {
    every y in 0..@size {
      index = result[x][y]
      index == nothing or (0 <= index < @pieces.size and @pieces[index].cells.has(Cell { x, y }))
    }
  }

  var columns = List.filled_by(@size, _ => List.filled(@size, nothing))
  for index, piece in @pieces {
    for cell in piece.cells { columns[cell.x][cell.y] = index }
  }

  columns
}
