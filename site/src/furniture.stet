// The things in a playroom, and what it means for them to fit together and to be at rest.
import ./grid { Cell, Spin }

// A label begins a sentence. What isn't loose is screwed to the wall.
pub table Kind | label: Str        | is_loose: Bool {
  cupboard     | "A cupboard"      | false
  toy_shelf    | "The toy's shelf" | false
  sofa         | "The sofa"        | true
  armchair     | "The armchair"    | true
  dresser      | "The dresser"     | true
  mattress     | "The mattress"    | true
  bookcase     | "The bookcase"    | true
  atlas        | "The big atlas"   | true
  books        | "A pile of books" | true
  cushion      | "A cushion"       | true
  drum         | "The drum"        | true
}

pub data Piece { kind: Kind, cells: List<Cell> }

pub fn Piece.turned(self, size: Int, spin: Spin) -> Piece {
  claim result.kind == @kind and result.cells.size == @cells.size
  claim every k in 0..@cells.size { result.cells[k] == @cells[k].turned(size, spin) }

  Piece { kind: @kind, cells: @cells.map(cell => cell.turned(size, spin)) }
}

pub fn Piece.lowered(self, drop: Int) -> Piece {
  Piece { kind: @kind, cells: @cells.map(cell => Cell { x: cell.x, y: cell.y - drop }) }
}

// Every piece is within the walls, and no square has two pieces in it.
pub spec fn fits(pieces: [Piece], size: Int) -> Bool {
  every i in 0..pieces.size {
    every cell in pieces[i].cells {
      cell.is_inside(size) and every j in 0..pieces.size { i == j or not pieces[j].cells.has(cell) }
    }
  }
}

// The piece is screwed to the wall, or some part of it is on the floor or on another piece.
pub spec fn is_held_up(pieces: [Piece], index: Int) -> Bool {
  not pieces[index].kind.is_loose or any cell in pieces[index].cells {
    cell.y == 0 or any j in 0..pieces.size { j != index and pieces[j].cells.has(cell.below()) }
  }
}

// `group` marks some of the pieces. They're all loose, and under them is only air or each other.
pub spec fn can_fall_together(pieces: [Piece], group: [Bool]) -> Bool {
  group.size == pieces.size and every i in 0..pieces.size {
    if group[i] {
      pieces[i].kind.is_loose and every cell in pieces[i].cells {
        cell.y > 0
          and every j in 0..pieces.size { group[j] or not pieces[j].cells.has(cell.below()) }
      }
    }
  }
}

// `after` is the same piece, moved straight down in one piece if it's loose, or not moved at all.
pub spec fn fell_straight(before: Piece, after: Piece) -> Bool {
  after.kind == before.kind
    and after.cells.size == before.cells.size
    and every k in 0..before.cells.size {
      drop = before.cells[k].y - after.cells[k].y
      after.cells[k].x == before.cells[k].x
        and drop == before.cells[0].y - after.cells[0].y
        and (if before.kind.is_loose { drop >= 0 } else { drop == 0 })
    }
}

// In each column, what was underneath is still underneath. So nothing has fallen through anything.
pub spec fn keeps_order(before: [Piece], after: [Piece]) -> Bool {
  require before.size == after.size
  require every i in 0..before.size { before[i].cells.size == after[i].cells.size }

  every i in 0..before.size {
    every j in 0..before.size {
      every k, upper in before[i].cells {
        every l, lower in before[j].cells {
          if upper.x == lower.x and upper.y > lower.y { after[i].cells[k].y > after[j].cells[l].y }
        }
      }
    }
  }
}
