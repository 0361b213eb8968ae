import ./helpers { picture_of, scene_of }

fn after_cartwheel(picture: Str, way: Way) -> Text? {
  scene_of(picture).cartwheel(way).map(next => picture_of(next))
}

test "a cartwheel goes along, up one step, or down any drop" {
  expect after_cartwheel("... ... .@.", :left) == "... ... @.."
  expect after_cartwheel("... ... @c.", :right) == "... .@. .c."
  expect after_cartwheel("@.. c.. c..", :right) == "... c.. c@."
}

test "she lands on a cupboard, and not on the floor under it" {
  expect after_cartwheel(".... @... c#.. c...", :right) == ".... .@.. c#.. c..."
  expect after_cartwheel("@... c... c#.. c...", :right) == ".... c@.. c#.. c..."
  expect after_cartwheel(".... .... @#.. c...", :right) == ".... .@.. .#.. c..."
}

test "she can go under a cupboard, but can't climb through the ceiling" {
  expect after_cartwheel("... .#. @..", :right) == "... .#. .@."
  expect after_cartwheel("@#. c.. c..", :right) is none
}

test "a wall, a double step or a low cupboard stops a cartwheel" {
  expect after_cartwheel(each("... ... ..@", "... .c. @c.", "... #.. @c."), :right) is none
}

test "she reaches the toy from beside its shelf or on top" {
  expect scene_of(each("... @*. c..", "... .*@ ..c", ".@. .*. ...")).can_reach_toy()
}

test "she can't reach the toy from below, from a corner or across a gap" {
  expect not scene_of(each("... .*. .@.", "... .*. @..", "... @.* c..", "... @#. c.."))
    .can_reach_toy()
}

test "she keeps her column while the room turns, and comes down on what's there" {
  :safe(next) = scene_of(".... .... .@.. .cb.").tumble(:anticlockwise) else panic("it's safe")
  expect picture_of(next) == ".... .... ...b .@.c"
}

test "a hit names the piece that would reach her first" {
  scene = scene_of(".... .... .... .cb@")
  :hit(hit) = scene.tumble(:anticlockwise) else panic("both would fall on her")
  expect scene.room.pieces[hit.index].kind == :cushion and hit.drop == 1
}

test "a cupboard that the turn would put in her square is a hit" {
  expect scene_of("... #.. .@.").tumble(:anticlockwise) == :hit(Hit { index: 0, drop: 0 })
}

test "a cupboard over her head catches what would have hit her" {
  :safe(next) = scene_of(".... .... .... .#c@").tumble(:anticlockwise) else panic("it's safe")
  expect picture_of(next) == ".... ...c ...# ...@"
}
