// Plays generated rooms beside a plain model. The model keeps rows of letters, turns them like a
// sheet of paper, and drops everything that isn't held up by one row at a time.
import random
import ./helpers { picture_of, scene_of }
import ./scene { Way }

const side = 6

const shapes: List<(u8, List<(Int, Int)>)> = [
  ('#', [(0, 0)]),
  ('*', [(0, 0)]),
  ('S', [(0, 0), (1, 0), (1, 1), (1, 2)]),
  ('A', [(0, 1), (1, 0), (1, 1)]),
  ('B', [(0, 0), (0, 1)]),
  ('b', [(0, 0)]),
  ('c', [(0, 0)]),
]

// Row 0 is the top one.
data Model { rows: List<List<u8>>, row: Int, column: Int }

fn Model.at(self, row: Int, column: Int) -> u8 {
  if 0 <= row < side and 0 <= column < side { @rows[row][column] } else { '#' }
}

fn Model.picture(self) -> Text {
  var rows = copy @rows
  rows[@row][@column] = '@'
  rows.map(row => row.utf8_lossy()).join(" ")
}

fn Model.fall_one_row(edit self) {
  var held = Set.of("#*".bytes)
  for _ in shapes {
    for row in 0..side {
      for column, letter in @rows[row] {
        if letter != '.' and held.has(@at(row + 1, column)) { held.add(letter) }
      }
    }
  }

  for row in reverse 0..side {
    for column in 0..side {
      letter = @at(row, column)
      if letter == '.' or held.has(letter) { continue }
      @rows[row + 1][column] = letter
      @rows[row][column] = '.'
    }
  }
}

fn Model.drop_her(edit self) {
  while @at(@row + 1, @column) == '.' { @row += 1 }
}

// Returns false if the run is refused.
fn Model.play(edit self, is_right: Bool, count: Int) -> Bool {
  for _ in 0..count {
    next = @column + (if is_right { 1 } else { -1 })
    if @at(@row, next) != '.' { @row -= 1 }
    if @at(@row, @column) != '.' or @at(@row, next) != '.' { return false }
    @column = next
    @drop_her()
  }

  for _ in 0..count {
    transposed = List.filled_by(side, column => @rows.map(row => row[column]))
    @rows = if is_right { transposed.reversed() } else { transposed.map(row => row.reversed()) }
    for _ in 0..side {
      if @at(@row, @column) != '.' { return false }
      @fall_one_row()
    }

    @drop_her()
  }

  true
}

fn scattered(seed: u32) -> Model {
  var rng = random.new(seed)
  var model = Model { rows: List.filled(side, List.filled(side, u8('.'))), row: -1, column: 0 }
  for (letter, squares) in shapes {
    (top, left) = (rng.below(side), rng.below(side))
    if squares.any(((row, column)) => model.at(top + row, left + column) != '.') { continue }
    for (row, column) in squares { model.rows[top + row][left + column] = letter }
  }

  for _ in 0..side { model.fall_one_row() }
  while model.at(model.row, model.column) != '.' {
    model.row = rng.below(side)
    model.column = rng.below(side)
  }

  model.drop_her()
  model
}

type ShortCount = Int where 1 <= it <= 5

test "every run ends as it does in the model" (seed: u32, moves: List<(Way, ShortCount)>) {
  var model = scattered(seed), runs = 0
  var game = Game(scene_of(model.picture()))
  for (way, count) in moves {
    var tried = copy model
    is_allowed = tried.play(way == :right, count)
    if is_allowed {
      model = tried
      runs += 1
    }

    run = game.play(Move { way, count }) else panic("the game isn't won")
    expect (run.refusal is none) == is_allowed
    expect picture_of(game.scene) == model.picture() and game.runs == runs

    // A new try from here lets the rest of the moves be compared too.
    if game.has_toy { (game, runs) = (Game(game.scene), 0) }
  }
}

test "there are no more runs once she has the toy" {
  var game = Game(scene_of(".... .... *... @..."))
  _ = game.play(Move { way: :right, count: 1 })
  won = copy game
  expect won.has_toy and won.runs == 1
  expect game.play(Move { way: each(Way.left, Way.right), count: 1 }) is none and game == won
}
