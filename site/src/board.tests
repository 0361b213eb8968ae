// Which square the maker's keys act on.
import random
import test_tabs { BrowserTab, css }
import ./helpers { draw_step }
import ./page_helpers { button_on, copy_room, make_room, open_game, place, room_of, verdict_of }

with test_tabs

test "a key takes out the piece that's pointed at, and not the one on the square last clicked" {
  set_time_limit(120s)
  tab = open_game()
  copy_room(tab, 1)
  place(tab, "out D2")
  others = "She's at A1. The toy's shelf: E4. The sofa: C1 D1 E1 C2. A pile of books: D2."
  for key in ["delete", "backspace", "enter", "space"] {
    expect room_of(tab) == "{others} A cushion: B1."
    tab.focus("D2")
    tab.hover("B1")
    tab.press(key)
    expect room_of(tab) == others
    tab.press("z")
  }
}

test "a key places a piece where it's shown, but pointing leaves the name's field its keys" {
  set_time_limit(120s)
  tab = open_game()
  copy_room(tab, 1)
  before = room_of(tab)
  place(tab, "drum G5")
  tab.hover("F5")
  tab.press("enter")
  with_drums = "{before} The drum: G1. The drum: F1."
  expect room_of(tab) == with_drums and verdict_of(tab) == "Par 1"
  field = css(".naming input")
  tab.click(field)
  tab.hover("B1")
  for key in ["ctrl+a", "a", "space", "b", "backspace", "c"] { tab.press(key) }
  expect tab.value(field) == "a c" and room_of(tab) == with_drums
}

// Cupboards don't fall, so in a room that has nothing else, each shows just where it was put.
data Session {
  cupboards: List<Cell> = [],
  earlier: List<List<Cell>> = [],
  marked: Cell? = none,
  focused: Cell? = none,
  is_pointer_in_room: Bool = false,
  // How often a key was pressed with the mark away from the focus.
  times_apart: Int = 0,
}

table Step   | weight: Int {
  point      | 6
  point_away | 2
  arrow      | 3
  click      | 2
  focus      | 1
  name_field | 1
  key        | 6
  undo       | 1
}

// Puts a cupboard on the square, or takes out the one that's there. She's at A1.
fn Session.toggle(edit self, square: Cell) {
  @focused = square
  if square == (Cell { x: 0, y: 0 }) { return }
  @earlier.push(@cupboards)
  @marked = none
  if @cupboards.find(square) is some(at) {
    _ = @cupboards.remove(at)
  } else {
    @cupboards.push(square)
  }
}

fn Session.do(edit self, tab: BrowserTab, step: Step, choice: Int) {
  square = Cell { x: 1 + choice % 5, y: choice / 5 % 6 }
  match step {
    :point | :click => {
      tab.hover(button_on(square))
      @marked = square
      @is_pointer_in_room = true
      if step == :point { return }
      tab.click(button_on(square))
      @focused = square
      if not @cupboards.has(square) { @toggle(square) }
    }
    :point_away => {
      tab.hover(css("h1"))
      if @is_pointer_in_room { @marked = none }
      @is_pointer_in_room = false
    }
    :arrow => {
      focused = @focused else return
      from = @marked else focused
      (key, right, up) =
        [("left", -1, 0), ("right", 1, 0), ("up", 0, 1), ("down", 0, -1)][choice % 4]
      tab.press(key)
      next = Cell { x: (from.x + right).clamp(0, 5), y: (from.y + up).clamp(0, 5) }
      @marked = next
      @focused = next
    }
    // This is how a screen reader moves, and it takes any mark along.
    :focus => {
      tab.focus(button_on(square))
      if @marked is not none and @focused != square { @marked = square }
      @focused = square
    }
    :name_field => {
      tab.focus(css(".naming input"))
      tab.press("end")
      @focused = none
    }
    :key => {
      focused = @focused else return tab.press(["enter", "delete"][choice % 2])
      target = @marked else focused
      keys = if @cupboards.has(target) { ["delete", "backspace"] } else { ["enter", "space"] }
      tab.press(keys[choice % 2])
      if target != focused { @times_apart += 1 }
      @toggle(target)
    }
    :undo => {
      if @focused is none { return }
      tab.press("z")
      @cupboards = @earlier.pop() else return
      @marked = none
    }
  }
}

test "in the room, each key acts on the marked square, or with none, on the one with the focus" {
  set_time_limit(300s)
  tab = open_game()
  make_room(tab, "6 squares wide")
  tab.click("Cupboard")
  var session = Session {}, rng = random.new(1)
  for _ in 0..250 {
    session.do(tab, draw_step(edit rng, Step.all, step => step.weight), rng.below(600))
    cupboards = session.cupboards.map(square => "A cupboard: {wording.name_square(square)}.")
    expect room_of(tab) == "She's at A1. {cupboards.join(" ")}".trim()
    expect tab.count(css(".squares :focus")) == (if session.focused is none { 0 } else { 1 })
    if session.focused is some(square) { expect tab.is_focused(button_on(square)) }
  }

  expect session.times_apart >= 10
}
