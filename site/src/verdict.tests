import ./helpers { changed, made, scene_of, tangle, winnable_tangle }
import ./levels { levels }
import ./solver { shortest_solution }

test "a copy of each of the 18 rooms has its par" {
  level = levels[each(0..levels.size)]
  expect judge(level.start) == :par(level.par)
}

test "the first verdict that applies is given" {
  scene = made(6, "cupboard A3, drum A6")
  expect judge(scene) == :no_shelf
  expect judge(changed(scene, "toy_shelf B1")) == :already_there
  expect judge(changed(scene, "toy_shelf C5")) == :out_of_reach
  expect judge(changed(scene, "toy_shelf F6")) == :par(3)
  expect judge(changed(made(9, tangle), "out B9")) == :no_shelf
  expect judge(changed(made(9, tangle), "toy_shelf G1")) == :already_there
}

test "a room with over 7,000 scenes is too tangled, and one with 1,332 has a par" {
  set_time_limit(120s)
  scene = made(9, tangle)
  expect survey(scene, 7000).scenes > 7000 and judge(scene) == :too_tangled
  simpler = changed(scene, "out A1")
  expect survey(simpler, 7000).scenes == 1332 and judge(simpler) == :par(5)
}

test "a room is too tangled even if its toy can be reached" {
  scene = scene_of(winnable_tangle)
  expect shortest_solution(scene)?.size == 3 and judge(scene) == :too_tangled
}

test "2,000 scenes aren't too many, and 2,001 are" {
  set_time_limit(120s)
  most = scene_of(
    "..c...dd. ..#*..b#. .#...d#.. #..#.c..# c....#cd# #d.#.##d. .#.d#..d. ...c...#b @ddbb.b.b"
  )
  too_many = scene_of(
    "...b.d.#. #.#####.c .d.##..## c#......* #b#...#d. .#.cd..#. .#.c#d..b ..b#c#c.b @bb.cccc#"
  )
  expect survey(most, 9999).scenes == 2000 and judge(most) == :par(26)
  expect survey(too_many, 9999).scenes == 2001 and judge(too_many) == :too_tangled
}
