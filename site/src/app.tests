import test_tabs { css, wait }
import ./page_helpers { choose_room, her_square, message, open_game, room_of, score }

with test_tabs

test "the first room is solved by cartwheeling up its steps" {
  tab = open_game()
  expect tab.texts(css(".count")) == ["1", "2", "3", "4", "5", "6"]
  expect score(tab) == ["0", "1"]
  tab.click("3 cartwheels to the right")
  expect message(tab)[0] == "She got the teddy!" and score(tab) == ["1", "1"]
  tab.click("1 cartwheel to the left")
  expect score(tab) == ["1", "1"]
}

test "the example in README.md plays as it's told" {
  tab = open_game()
  tab.click("Rooms")
  tab.click(css(".name", text: "2. Wrong Way First"))
  expect her_square(tab) == "C1"
  tab.hover("1 cartwheel to the left")
  expect message(tab)[1] == "The room turns 1 quarter clockwise."
  tab.click("1 cartwheel to the left")
  expect room_of(tab)
    == "She's at B1. A cupboard: D1. The toy's shelf: E3. The armchair: A3 A2 B3. "
      + "A pile of books: D2. A cushion: A1. A cushion: C1."
  tab.click("2 cartwheels to the right")
  expect message(tab) == ["She got the duck!", "That took 2 runs, and it can't be done in fewer."]
  expect tab.name_of(css(".stars")) == "3 stars"
}

test "each column has its count from where she stands, and is marked if it would be refused" {
  tab = open_game()
  choose_room(tab, 2)
  expect tab.texts(css(".count")) == ["2", "1", "1", "2", "3"]
  expect tab.count(css("#column-0.refused")) == 1 and tab.count(css("#column-5.refused")) == 1
  expect tab.count(css("#column-1.refused")) == 0 and tab.count(css("#column-2.refused")) == 0
}

test "pointing at a column says how the room would turn, and moves nothing" {
  tab = open_game()
  tab.hover("1 cartwheel to the right")
  expect message(tab) == ["1 cartwheel to the right", "The room turns 1 quarter anticlockwise."]
  expect score(tab) == ["0", "1"]
}

test "a run that would drop something on her is refused, with the reason" {
  tab = open_game()
  before = tab.name_of(css("#room"))
  expect before.starts_with("A playroom. She's at A1. The toy's shelf: E4. The sofa: C1 D1 E1 C2.")
  tab.click("6 cartwheels to the right")
  expect message(tab)
    == ["6 cartwheels to the right: refused!", "A cushion would fall on her in quarter 1."]
  expect tab.name_of(css("#room")) == before and score(tab) == ["0", "1"]
  expect tab.texts(css(".banner")) == ["A cushion would fall on her in quarter 1."]
  tab.hover("1 cartwheel to the right")
  expect message(tab)[0] == "1 cartwheel to the right" and tab.count(css(".banner")) == 0
}

test "a finger's first tap on a column aims, and its second goes" {
  tab = open_game(has_touch: true)
  tab.tap("1 cartwheel to the right")
  tab.tap("3 cartwheels to the right")
  expect message(tab)[0] == "3 cartwheels to the right" and score(tab) == ["0", "1"]
  tab.tap("3 cartwheels to the right")
  expect score(tab) == ["1", "1"]
}

test "a run plays out a cartwheel at a time, and then a quarter at a time" {
  tab = open_game(has_motion: true)
  tab.click("2 cartwheels to the right")
  var told = List<Text>()
  while tab.is_visible("Skip") {
    line = message(tab)[1]
    if told.last() != line { told.push(line) }
    wait(300ms)
  }

  expect told == [
    "Cartwheel 1 of 2…",
    "Cartwheel 2 of 2…",
    "She's dizzy by 2 quarters…",
    "Quarter 1 of 2…",
    "Quarter 2 of 2…",
  ]
}

test "clicks are ignored while a run plays out, and Skip goes to its end" {
  tab = open_game(has_motion: true)
  tab.double_click("1 cartwheel to the right")
  tab.click(css("#column-2"))
  tab.click("Skip")
  wait(1s)
  expect message(tab)[0] == "She's stuck" and score(tab) == ["1", "1"]
  expect tab.name_of(css("#room")).starts_with("A playroom. She's at B1.")
}

test "no click takes a run at any moment of the last one" {
  set_time_limit(120s)
  tab = open_game(has_motion: true)
  tab.click("1 cartwheel to the right")
  while tab.is_visible("Skip") {
    tab.click(css("#column-2"))
    expect score(tab)[0] == "1"
    wait(200ms)
  }

  tab.click(css("#column-2"))
  expect score(tab)[0] == "2"
}

test "a run is refused if something is in her way, or would be turned onto her" {
  tab = open_game()
  choose_room(tab, 2)
  tab.click("2 cartwheels to the left")
  expect message(tab)[1].starts_with("There's no room for cartwheel 2.")
  tab.click("3 cartwheels to the right")
  expect message(tab)[1] == "The armchair would swing into her in quarter 1."
  expect score(tab) == ["0", "2"]
}

test "the page fits a phone, and the whole of it fits a small laptop" {
  tab = open_game()
  choose_room(tab, 17)
  tab.resize(340, 640)
  expect not tab.overflows_horizontally(css("html"))
  tab.resize(1366, 680)
  tab.click("Hint")
  tools = tab.bounding_box(css(".tools"))
  expect tools.y + tools.height <= 680.0
}

test "clicking and typing at random breaks nothing" {
  set_time_limit(120s)
  open_game(has_motion: each(false, true)).run_random_steps(40)
}
