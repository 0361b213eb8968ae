import ./helpers { picture_of, scene_of }

fn after_cartwheel(picture: Str, way: Way) -> Text? {
  scene_of(picture).cartwheel(way).map(next => picture_of(next))
}

test "a cartwheel goes along, up one step, or down any drop" {
  expect after_cartwheel("... ... .@.", :left) == "... ... @.."
  expect after_cartwheel("... ... @c.", :right) == "... .@. .c."
  expect after_cartwheel("@.. c.. c..", :right) == "... c.. c@."
}

test "she lands on a cupboard, and not on the floor under it" {
  expect after_cartwheel(".... @... c#.. c...", :right) == ".... .@.. c#.. c..."
  expect after_cartwheel("@... c... c#.. c...", :right) == ".... c@.. c#.. c..."
  expect after_cartwheel(".... .... @#.. c...", :right) == ".... .@.. .#.. c..."
}

test "she can go under a cupboard, but can't climb through the ceiling" {
  expect after_cartwheel("... .#. @..", :right) == "... .#. .@."
  expect after_cartwheel("@#. c.. c..", :right) is none
}

test "a wall, a double step or a low cupboard stops a cartwheel" {
  expect after_cartwheel(each("... ... ..@", "... .c. @c.", "... #.. @c."), :right) is none
}

test "she reaches the toy from beside its shelf or on top" {
  expect scene_of(each("... @*. c..", "... .*@ ..c", ".@. .*. ...")).can_reach_toy()
}

test "she can't reach the toy from below, from a corner or across a gap" {
  expect not scene_of(each("... .*. .@.", "... .*. @..", "... @.* c..", "... @#. c.."))
    .can_reach_toy()
}

fn after_quarter(scene: Scene) -> Tumble {
  scene.tumble(:anticlockwise, Fall(scene.room.turned(:anticlockwise)))
}

test "she keeps her column while the room turns, and comes down on what's there" {
  :safe(next) = after_quarter(scene_of(".... .... .@.. .cb.")) else panic("it's safe")
  expect picture_of(next) == ".... .... ...b .@.c"
}

test "a hit names the piece that would reach her first" {
  scene = scene_of(".... .... .... .cb@")
  :hit(hit) = after_quarter(scene) else panic("both would fall on her")
  expect scene.room.pieces[hit.index].kind == :cushion and hit.drop == 1
}

test "a cupboard that the turn would put in her square is a hit" {
  expect after_quarter(scene_of("... #.. .@.")) == :hit(Hit { index: 0, drop: 0 })
}

test "a cupboard over her head catches what would have hit her" {
  :safe(next) = after_quarter(scene_of(".... .... .... .#c@")) else panic("it's safe")
  expect picture_of(next) == ".... ...c ...# ...@"
}
