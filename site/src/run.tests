import ./helpers { picture_of, scene_of }

fn going_right(picture: Str, count: Count) -> Run {
  plan(scene_of(picture), Move { way: :right, count })
}

test "the furniture settles between quarters, which one half turn wouldn't do" {
  run = going_right("..... ..... ..... ..... @..cb", 2)
  expect run.quarters.map(scene => picture_of(scene)) == [
    "..... ..... ..... ..... ..@cb",
    "..... ..... ..... ....b ..@.c",
    "..... ..... ..... ..... ..@bc",
  ]
}

test "going left turns the room clockwise" {
  run = plan(scene_of(".... .... .... .c.@"), Move { way: :left, count: 1 })
  expect picture_of(run.end()) == ".... .... .... c.@." and run.end().room.turns == 1
}

test "a run is refused for a fall in its second quarter" {
  run = going_right(".... .... .... @.cb", 2)
  expect run.refusal is some(:hit(_)) and run.quarters.size == 2
}

test "a run that she can't finish is refused, and turns nothing" {
  run = going_right(".... .... ..c. @.c.", each(2, 3, 99))
  expect run.refusal == :blocked and run.steps.size == 2 and run.end().room.turns == 0
}

test "she takes the toy in passing" {
  run = going_right("...... ...... ...... ...... ..*... @c....", 3)
  expect run.gets_toy() and not run.landing().can_reach_toy()
}

test "she takes the toy if the room stops with it beside her" {
  run = going_right(".... .... *... @...", 1)
  expect picture_of(run.end()) == ".... .... .... .@*." and run.gets_toy()
}

test "reaching the toy doesn't excuse a run that would drop something on her" {
  run = going_right(".... .... ...* b@cd", 1)
  expect run.gets_toy()
  further = going_right(".... .... ...* b@cd", 2)
  expect further.landing().can_reach_toy() and further.refusal is some(:hit(_))
  expect not further.gets_toy()
}

test "a sofa with books inside it doesn't hang from the ceiling" {
  run = going_right("...... ...... ..*... ...... ...SbS @..SSS", 1)
  expect picture_of(run.end()) == "...... ...... ...... ..*.SS ....bS .@..SS"
}

test "starting beside the toy doesn't get it for a run that only leaves it behind" {
  run = going_right("..... ..... ..... ..... *@...", 1)
  expect run.refusal is none and not run.gets_toy()
}

test "she doesn't take the toy as the room spins it past her" {
  run = going_right("..... ..... ..... *.... @....", 2)
  expect picture_of(run.quarters[1]) == "..... ..... ..... ..... ..@*."
  expect run.refusal is none and not run.gets_toy()
}
