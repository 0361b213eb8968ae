import random
import ./game { Game }
import ./helpers { moves_of, picture_of, scene_of }
import ./levels { levels }
import ./model { Model, Side, explore, runs_to_toy, scattered }

test "it climbs stairs that are already there" {
  scene = scene_of("....... ....... ....... ....*.. ...b... ..Sc... @cSSS..")
  expect shortest_solution(scene) == [Move { way: :right, count: 3 }]
}

test "it goes the wrong way first, if that builds the stairs" {
  scene = scene_of("...... ...*.. b....# c..... A..... AA@c..")
  expect shortest_solution(scene) == [Move { way: :left, count: 1 }, Move { way: :right, count: 2 }]
}

test "it says when there's nothing to climb" {
  expect shortest_solution(scene_of("..... ..... ..*.. ..... @....")) is none
}

// Asks the solver in every scene that a player could be in. Returns the model's par.
fn check_every_scene(start: Model) -> Int? {
  found = explore(start)
  runs = runs_to_toy(found)
  for picture, _ in found {
    solution = shortest_solution(scene_of(picture))
    expect solution?.size == runs.get(picture)

    moves = solution else continue
    var model = Model.read(picture)
    for i, move in moves {
      outcome = model.play(move.way == :right, move.count)
      expect outcome == if i == moves.size - 1 { :gets_toy } else { :goes_on }
    }
  }

  runs.get(start.picture())
}

test "the model agrees with each par, and with every hint and dead end that a player can meet" {
  set_time_limit(120s)
  level = levels[each(0..levels.size)]
  expect check_every_scene(Model.read(picture_of(level.start))) == level.par
}

test "the model agrees in generated rooms too" {
  set_time_limit(120s)
  pars = List.filled_by(300, seed => check_every_scene(scattered(5 + seed % 5, u32(seed))))
  expect pars.has(none) and pars.any(par => par is some(2..=99))
}

// levels.tests limits each room's pictures, and this ties the search's work to that.
test "the search tells no more scenes apart than there are pictures" {
  level = levels[each(0..levels.size)]
  var waiting: List<Scene> = [level.start], seen = SceneSet()
  while waiting.pop() is some(scene) {
    if not seen.add(scene) { continue }
    for column in 0..scene.room.size {
      tried = plan(scene, move_to(scene, column) else continue)
      if tried.refusal is none and not tried.gets_toy() { waiting.push(tried.end()) }
    }
  }

  expect seen.size == explore(Model.read(picture_of(level.start))).size
}

test "the model counts as many scenes, and the count is past a limit just when there are more" {
  set_time_limit(120s)
  for seed in 0..300 {
    model = scattered(5 + seed % 5, u32(seed))
    (scene, count) = (scene_of(model.picture()), explore(model).size)
    expect survey(scene, count) == Survey { scenes: count, solution: shortest_solution(scene) }
    expect survey(scene, count - 1).scenes == count
  }
}

test "the model agrees with the runs to undo, along random tries in each room" {
  set_time_limit(120s)
  var rng = random.new(1), answers = Set<(Int, Int)>()
  for level in levels {
    in_reach = runs_to_toy(explore(Model.read(picture_of(level.start))))
    for _ in 0..4 {
      var game = Game(level.start), runs_in_reach = 0
      for _ in 0..40 {
        _ = game.play(move_to(game.scene, rng.below(game.scene.room.size)) else continue)
        if game.has_toy { break }
        if in_reach.has(picture_of(game.scene)) {
          runs_in_reach = game.runs
        } else {
          expect game.advice().runs_to_undo == game.runs - runs_in_reach
          answers.add((game.runs - runs_in_reach, game.runs))
        }
      }
    }
  }

  // Some tries went wrong at their last run, some in the middle, and some at their first.
  expect answers.has((1, 4)) and answers.has((3, 7)) and answers.has((3, 3))
}

test "no number of Undos helps in a room that can't be solved" {
  game = Game.resume(scene_of("..... ..... ..*.. ..... @...."), moves_of("1 right, 1 left"))
    else panic("those runs are allowed")
  expect game.advice().runs_to_undo is none
}

test "a solver that has met dead ends gives the same answers as a new one" {
  set_time_limit(120s)
  var solver = Solver()
  for picture, _ in explore(Model.read(picture_of(levels[each(0..levels.size)].start))) {
    expect solver.solve(scene_of(picture)) == shortest_solution(scene_of(picture))
  }
}
