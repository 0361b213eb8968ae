// A plain model of the rules, which shares no code with the game. It keeps rows of letters, turns
// them like a sheet of paper, and drops everything that isn't held up by one row at a time.
import random

// Row 0 is the top one.
pub data Model { rows: List<List<u8>>, row: Int, column: Int }

pub type Outcome =
  | goes_on
  | gets_toy
  | no_room(cartwheel: Int)
  | swing(letter: u8, quarter: Int)
  | fall(letter: u8, quarter: Int)

pub fn Outcome.is_accepted(self) -> Bool { self is :goes_on | :gets_toy }

pub fn Model.read(picture: Str) -> Model {
  rows = picture.replace("@", ".").words().list().map(row => concat([row]))
  her_square = picture.find('@') else panic("she isn't in the picture")
  Model { row: her_square / (rows.size + 1), column: her_square % (rows.size + 1), rows }
}

pub fn Model.side(self) -> Int { @rows.size }

pub fn Model.at(self, row: Int, column: Int) -> u8 {
  if 0 <= row < @side() and 0 <= column < @side() { @rows[row][column] } else { '#' }
}

pub fn Model.picture(self) -> Text {
  var rows = copy @rows
  rows[@row][@column] = '@'
  rows.map(row => row.utf8_lossy()).join(" ")
}

// Returns false if nothing fell. The squares with one capital letter are held up together.
fn Model.fall_one_row(edit self) -> Bool {
  side = @side()
  var held_letters: List<u8> = ['#', '*'], known = 0
  var is_held = List.filled(side + 1, List.filled(side, true))
  while known < held_letters.size {
    known = held_letters.size
    for row in reverse 0..side {
      for column, letter in @rows[row] {
        is_held[row][column] =
          letter != '.' and (is_held[row + 1][column] or held_letters.has(letter))
        if is_held[row][column] and letter is 'A'..='Z' and not held_letters.has(letter) {
          held_letters.push(letter)
        }
      }
    }
  }

  var has_fallen = false
  for row in reverse 0..side {
    for column in 0..side {
      letter = @at(row, column)
      if letter == '.' or is_held[row][column] { continue }
      @rows[row + 1][column] = letter
      @rows[row][column] = '.'
      has_fallen = true
    }
  }

  has_fallen
}

fn Model.drop_her(edit self) {
  while @at(@row + 1, @column) == '.' { @row += 1 }
}

// A run that's refused stops halfway, so try it on a copy.
pub fn Model.play(edit self, is_right: Bool, count: Int) -> Outcome {
  var has_toy = false
  for cartwheel in 1..=count {
    next = @column + (if is_right { 1 } else { -1 })
    if @at(@row, next) != '.' { @row -= 1 }
    if @at(@row, @column) != '.' or @at(@row, next) != '.' { return :no_room(cartwheel) }
    @column = next
    @drop_her()
    has_toy = has_toy or @is_by_toy()
  }

  for quarter in 1..=count {
    transposed = List.filled_by(@side(), column => @rows.map(row => row[column]))
    @rows = if is_right { transposed.reversed() } else { transposed.map(row => row.reversed()) }
    if @at(@row, @column) != '.' { return :swing(@at(@row, @column), quarter) }
    while @fall_one_row() {
      if @at(@row, @column) != '.' { return :fall(@at(@row, @column), quarter) }
    }

    @drop_her()
  }

  if has_toy or @is_by_toy() { :gets_toy } else { :goes_on }
}

fn Model.is_by_toy(self) -> Bool {
  [@at(@row, @column - 1), @at(@row, @column + 1), @at(@row + 1, @column)].has('*')
}

// What the maker does once something has been put in or taken out. Returns false if a piece would
// fall on her, so try it on a copy.
pub fn Model.let_go(edit self) -> Bool {
  while @fall_one_row() {
    if @at(@row, @column) != '.' { return false }
  }

  @drop_her()
  true
}

pub data Exits { can_win: Bool = false, pictures: List<Text> = [] }

// Every picture that the model can get to without winning, and where one run leads from each.
pub fn explore(start: Model) -> Map<Text, Exits> {
  var found = Map<Text, Exits>(), waiting: List<Model> = [start]
  while waiting.pop() is some(model) {
    if found.has(model.picture()) { continue }
    var exits = Exits {}
    for is_right in [false, true] {
      for count in 1..=model.side() {
        var next = copy model
        outcome = next.play(is_right, count)
        if outcome == :gets_toy { exits.can_win = true }
        if outcome != :goes_on { continue }
        exits.pictures.push(next.picture())
        waiting.push(next)
      }
    }

    found[model.picture()] = exits
  }

  found
}

// Unlike the solver, this works backward from the toy. It leaves out the dead ends.
pub fn runs_to_toy(found: Map<Text, Exits>) -> Map<Text, Int> {
  var runs = Map<Text, Int>()
  for away in 1..=found.size {
    nearer = copy runs
    for picture, exits in found {
      is_in_reach = exits.can_win or exits.pictures.any(next => nearer.has(next))
      if is_in_reach and not nearer.has(picture) { runs[picture] = away }
    }

    if runs.size == nearer.size { break }
  }

  runs
}

// The par that the room would have with its shelf moved here, if that's allowed and leaves no
// draft.
pub fn Model.par_with_shelf_at(self, row: Int, column: Int) -> Int? {
  var model = Model { ..self, rows: @rows.map(line => line.replace("*", ".")) }
  if model.at(row, column) != '.' or (row, column) == (@row, @column) { return none }
  model.rows[row][column] = '*'
  if not model.let_go() or model.is_by_toy() { return none }
  found = explore(model)
  if found.size > 2000 { return none }
  runs_to_toy(found).get(model.picture())
}

// No playroom has these first two, which each have something inside them.
const shapes: List<Text> = [
  "DDD DbD DDD",
  "MdM MMM",
  "*",
  "#",
  "#",
  "S.. SSS",
  ".A AA",
  "K K",
  "BB",
  "b",
  "b",
  "c",
  "c",
]

pub type Side = Int where 4 <= it <= 9

// A room at rest, with some of those shapes.
pub fn scattered(side: Side, seed: u32) -> Model {
  var rng = random.new(seed)
  var model = Model { rows: List.filled(side, List.filled(side, u8('.'))), row: -1, column: 0 }
  for shape in shapes {
    if shape == "*" or rng.below(4) > 0 { model.place(shape, rng.below(side), rng.below(side)) }
  }

  while model.fall_one_row() {}
  while model.at(model.row, model.column) != '.' {
    model.row = rng.below(side)
    model.column = rng.below(side)
  }

  model.drop_her()
  model
}

// Does nothing if the shape doesn't fit there, or would leave no square for her.
fn Model.place(edit self, shape: Str, top: Int, left: Int) {
  var rows = copy @rows
  for row, line in shape.split(' ').list() {
    for column, letter in line.bytes {
      if letter == '.' { continue }
      if @at(top + row, left + column) != '.' { return }
      rows[top + row][left + column] = letter
    }
  }

  if rows.any(row => row.has('.')) { @rows = rows }
}
