// Plays generated rooms beside the plain model.
import ./helpers { moves_of, picture_of, scene_of }
import ./levels { levels }
import ./model { Model, Outcome, Side, scattered }
import ./scene { Way }
import ./wording

table name_of(letter: u8) -> Str {
  '#'  => "A cupboard"
  '*'  => "The toy's shelf"
  'S'  => "The sofa"
  'A'  => "The armchair"
  'D'  => "The dresser"
  'M'  => "The mattress"
  'K'  => "The bookcase"
  'B'  => "The big atlas"
  'b'  => "A pile of books"
  'c'  => "A cushion"
  'd'  => "The drum"
  else => "Nothing"
}

// What the player should be told.
fn words_for(outcome: Outcome, move: Move) -> Text {
  match outcome {
    :goes_on | :gets_toy => {
      spin = if move.way == :right { "anticlockwise" } else { "clockwise" }
      "The room turns {move.count.with_noun("quarter", "quarters")} {spin}."
    }
    :no_room(cartwheel) =>
      "There's no room for cartwheel {cartwheel}. She can climb one step, if nothing's over her."
    :swing(letter, quarter) => "{name_of(letter)} would swing into her in quarter {quarter}."
    :fall(letter, quarter) => "{name_of(letter)} would fall on her in quarter {quarter}."
  }
}

fn play_both(edit game: Game, edit model: Model, move: Move) -> Outcome {
  before = copy game
  var tried = copy model
  outcome = tried.play(move.way == :right, move.count)
  if outcome.is_accepted() { model = tried }

  run = game.play(move) else panic("the game isn't won")
  expect (run.refusal is none) == outcome.is_accepted()
  expect wording.describe(run) == words_for(outcome, move)
  expect picture_of(game.scene) == model.picture()
  expect game.runs == before.runs + Int(outcome.is_accepted())
  expect game.has_toy == (outcome == :gets_toy)

  resumed = Game.resume(game.start, before.moves + [move])
  expect if outcome == :goes_on { resumed == game } else { resumed is none }
  if outcome.is_accepted() { expect game.undone(1) == before }
  outcome
}

type ShortCount = Int where 1 <= it <= 9

test "every run ends as it does in the model" (
  side: Side,
  seed: u32,
  moves: List<(Way, ShortCount)>,
) {
  var model = scattered(side, seed)
  var game = Game(scene_of(model.picture()))
  for (way, count) in moves {
    // A new try from here lets the rest of the moves be compared too.
    if play_both(edit game, edit model, Move { way, count }) == :gets_toy {
      game = Game(game.scene)
    }
  }
}

test "in rooms of each size, every move is as in the model, and every outcome is met" {
  side = Side(each(4..=9))
  var outcomes = List<Outcome>()
  for seed in 0..150 {
    start = scattered(side, u32(seed))
    scene = scene_of(start.picture())
    for way in Way.all {
      for count in 1..=side {
        var game = Game(scene), model = copy start
        outcomes.push(play_both(edit game, edit model, Move { way, count }))
      }
    }
  }

  expect outcomes.has(:goes_on) and outcomes.has(:gets_toy) and outcomes.has(:no_room(2))
  expect outcomes.any(outcome => outcome is :swing(_, 2))
  expect outcomes.any(outcome => outcome is :fall(_, 2))
}

test "there are no more runs once she has the toy" {
  var game = Game(scene_of(".... .... *... @..."))
  _ = game.play(Move { way: :right, count: 1 })
  won = copy game
  expect won.has_toy and won.runs == 1
  expect game.play(Move { way: each(Way.left, Way.right), count: 1 }) is none and game == won
}

test "a try isn't resumed if any of its runs is refused or gets the toy, whatever follows" {
  bad = each("6 right", "3 right", "{Int.max_value()} right", "{Int.max_value()} left")
  expect Game.resume(levels[0].start, moves_of("{bad}, 1 right")) is none
  expect Game.resume(levels[0].start, moves_of("1 right, 1 right"))?.runs == 2
}
