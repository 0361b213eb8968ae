// The maker's next change: the chosen tool, the square that it's for, and why it was refused there.
import ./changes { Objection, Tool }
import ./cursor { Cursor }
import ./grid { Cell }

pub var tool: Tool = :place(:toy_shelf)
pub var cursor = Cursor()
pub var objection: Objection? = none

// Every square's view asks, and shouldn't be drawn again when only the mark or the focus goes.
pub live square = @cursor.square()

pub fn choose(chosen: Tool) {
  @tool = chosen
  @objection = none
}

pub fn refuse(reason: Objection) { @objection = reason }

pub fn mark(next: Cell) {
  if next != @square { @objection = none }
  @cursor.mark(next)
}

pub fn unmark() { @cursor.unmark() }

pub fn note_focus(next: Cell) {
  if next != @square { @objection = none }
  @cursor.focus(next)
}

pub fn note_blur() { @cursor.blur() }

pub fn bring_focus(next: Cell) {
  if @cursor.focused() != next { focus_button(next) }
  note_focus(next)
}

// An arrow takes both the mark and the focus, as far as the walls.
pub fn nudge(right: Int, up: Int, room_size: Int) {
  beside = Cell { x: @square.x + right, y: @square.y + up }
  next = if beside.is_inside(room_size) { beside } else { @square }
  mark(next)
  focus_button(next)
  note_focus(next)
}

fn focus_button(next: Cell) { Window.focus("square-{next.x}-{next.y}") }

// Once the room has changed, the mark and the objection are out of date.
pub fn clear() {
  unmark()
  @objection = none
}

// Another room begins at A1, with the same tool.
pub fn reset() {
  @cursor = Cursor()
  @objection = none
}
