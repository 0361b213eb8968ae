import ./blueprint { Blueprint }

fn empty_room() -> Design { Design(Blueprint.empty(6), :teddy) }

test "a change in mid-typing makes its step after the typing's" {
  var edits = Edits(empty_room())
  for text in ["L", "Lo", "Loft"] { edits.type_name(text) }
  expect edits.change_to(Design { ..edits.design, toy: :boat })
  edits.undo()
  expect edits.design.name == "Loft" and edits.design.toy == :teddy
  edits.undo()
  expect edits.design == empty_room() and edits.typed_name == "My room" and not edits.can_undo()
}

test "a design is another tab's until something here really changes it" {
  var edits = Edits(empty_room(), is_from_elsewhere: true)
  expect not edits.change_to(empty_room())
  edits.type_name(" ")
  expect edits.typed_name == " " and edits.is_from_elsewhere and not edits.can_undo()
  edits.type_name("Loft")
  expect not edits.is_from_elsewhere and edits.can_undo()
}
