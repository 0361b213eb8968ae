import ./helpers { scene_of }

test "it climbs stairs that are already there" {
  scene = scene_of("....... ....... ....... ....*.. ...b... ..Sc... @cSSS..")
  expect shortest_solution(scene) == [Move { way: :right, count: 3 }]
}

test "it goes the wrong way first, if that builds the stairs" {
  scene = scene_of("...... ...*.. b....# c..... A..... AA@c..")
  expect shortest_solution(scene) == [Move { way: :left, count: 1 }, Move { way: :right, count: 2 }]
}

test "it says when there's nothing to climb" {
  expect shortest_solution(scene_of("..... ..... ..*.. ..... @....")) is none
}
