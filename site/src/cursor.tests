import ./helpers { square_of }

test "a mark has the keys until it ends, and then the focus has them back" {
  var cursor = Cursor()
  cursor.focus(square_of("B2"))
  cursor.mark(square_of("E5"))
  expect cursor.square() == square_of("E5") and cursor.focused() == square_of("B2")
  cursor.unmark()
  expect cursor.square() == square_of("B2") and cursor.marked is none
}

test "with the focus out of the room, the cursor stays where it last was" {
  var cursor = Cursor()
  cursor.focus(square_of("B2"))
  cursor.blur()
  expect cursor.square() == square_of("B2") and cursor.focused() is none
  cursor.mark(square_of("E5"))
  cursor.unmark()
  expect cursor.square() == square_of("E5") and cursor.marked is none
}

test "the focus takes a mark along, but doesn't make one" {
  var cursor = Cursor()
  cursor.focus(square_of("B2"))
  expect cursor.marked is none
  cursor.mark(square_of("E5"))
  cursor.focus(square_of("C3"))
  expect cursor.marked == square_of("C3")
}
