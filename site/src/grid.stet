// The squares that a room is measured in, and where a quarter turn takes them.

// x counts from the left of the screen, and y counts up from whichever side is now the floor.
pub data Cell { x: Int, y: Int }

pub fn Cell.below(self) -> Cell {
  claim result.x == @x and result.y + 1 == @y

  Cell { x: @x, y: @y - 1 }
}

pub fn Cell.above(self) -> Cell {
  claim result.below() == self

  Cell { x: @x, y: @y + 1 }
}

pub fn Cell.is_inside(self, size: Int) -> Bool {
  claim result == (min(@x, @y) >= 0 and max(@x, @y) < size)

  0 <= @x < size and 0 <= @y < size
}

// The sign counts clockwise quarters, as the player sees them.
pub table Spin  | sign: Int {
  clockwise     | 1
  anticlockwise | -1
}

// Where this square is after a room that's `size` squares wide has turned a quarter.
pub fn Cell.turned(self, size: Int, spin: Spin) -> Cell {
  // Measured in half squares from the middle of the room, this is a rotation by a right angle.
  spec span = size - 1
  claim 2 * result.x - span == spin.sign * (2 * @y - span)
  claim 2 * result.y - span == -spin.sign * (2 * @x - span)

  match spin {
    :clockwise => Cell { x: @y, y: size - 1 - @x }
    :anticlockwise => Cell { x: size - 1 - @y, y: @x }
  }
}

// Like a clock's hand, the top left corner goes to the top right.
expect Cell { x: 0, y: 4 }.turned(5, :clockwise) == Cell { x: 4, y: 4 }
expect Cell { x: 1, y: 0 }.turned(5, :clockwise) == Cell { x: 0, y: 3 }
expect Cell { x: 1, y: 0 }.turned(5, :anticlockwise) == Cell { x: 4, y: 1 }
