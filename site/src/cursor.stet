// Which of the maker's squares is marked, which has the focus, and so which one the keys act on.
import ./grid { Cell }

pub type Cursor {
  // The pointer and the arrows mark a square, which then shows what the tool would do there.
  pub readonly marked: Cell?,
  // The square that has the focus, or else the one where the cursor was left.
  home: Cell,
  has_focus: Bool,
}

pub fn Cursor.new() -> Cursor {
  Cursor { marked: none, home: Cell { x: 0, y: 0 }, has_focus: false }
}

// The square that the keys act on, and that the arrows go on from.
pub fn Cursor.square(self) -> Cell {
  // The pointer can take the keys away from the focus, but only for as long as it marks a square.
  claim if @focused() is some(focus) and @marked is none { result == focus }

  @marked else @home
}

pub fn Cursor.focused(self) -> Cell? {
  if @has_focus { @home } else { none }
}

pub fn Cursor.mark(edit self, square: Cell) { @marked = square }

pub fn Cursor.unmark(edit self) {
  if not @has_focus { @home = @square() }
  @marked = none
}

// The focus takes any mark along.
pub fn Cursor.focus(edit self, square: Cell) {
  @home = square
  @has_focus = true
  if @marked is not none { @marked = square }
}

pub fn Cursor.blur(edit self) { @has_focus = false }
