import test_tabs { BrowserTab, TabStorageArea, becomes_true, css, wait }
import ./helpers { square_of }
import ./page_helpers {
  button_on, copy_room, expect_on_phone, make_room, open_game, open_phone, place, room_of, score,
  verdict_of,
}

with test_tabs

const empty_six = "1: A2 A4 A6 C1 C6 D1 E1 E6 F1 F3 F5; 2: A3 A5 B6 F2 F6"
const first_room = "1: A5 A6 A7 D7 E4 F7 G3 G5; 2: A3 A4 C7 F1"
const no_square = "No square gives a par. Change the furniture, or move her."

// The squares that have each number now, as in "1: A2 C1; 2: B6". A screen reader has to be given
// the number that's shown.
fn shown_numbers(tab: BrowserTab) -> Text {
  var squares = Map<Text, List<Text>>()
  for button in tab.screen().split('[') {
    (name, some(_)) = button.cut_text(", par ") else continue
    square = square_of(name)
    par = tab.texts(css("#square-{square.x}-{square.y} .par"))[0]
    expect tab.name_of(button_on(square)) == "{name}, par {par}"
    squares.get_or_insert(par, []).push(name)
  }

  expect tab.count(css(".par")) == squares.values().sum(names => names.size)
  squares.map((par, names) => "{par}: {names.sorted().join(" ")}").sorted().join("; ")
}

// The same, once every square has been tried.
fn numbers(tab: BrowserTab) -> Text {
  expect becomes_true(10s, () => tab.count(css(".trying")) == 0)
  shown_numbers(tab)
}

test "the numbers come and go with the shelf, and leave nothing to undo" {
  set_time_limit(120s)
  tab = open_game()
  make_room(tab, "6 squares wide")
  expect numbers(tab) == empty_six
  expect verdict_of(tab) == "Add the toy's shelf" and tab.is_disabled("Undo")
  for other in ["Drum", "Her", "Take out"] {
    tab.click(other)
    expect numbers(tab) == ""
    tab.click("Toy's shelf")
    expect shown_numbers(tab) == empty_six
  }

  tab.click("Rocket")
  expect shown_numbers(tab) == empty_six
}

test "the numbers follow a change, and come back with Undo" {
  set_time_limit(120s)
  tab = open_game()
  copy_room(tab, 1)
  expect numbers(tab) == first_room
  place(tab, "out C1")
  tab.click("Toy's shelf")
  expect numbers(tab) == "1: A5 A6 A7 C1 C2 D7 F7; 2: A3 A4 B7 C7 F1 G3 G5; 3: G2 G6; 4: F2; 6: F6"
  tab.click("F6, par 6")
  expect verdict_of(tab) == "Par 6"
  for _ in 0..2 { tab.click("Undo") }
  expect numbers(tab) == first_room and tab.is_disabled("Undo")
}

test "a number is the par once whatever stood on the shelf has come down" {
  set_time_limit(120s)
  tab = open_game()
  make_room(tab, "6 squares wide")
  place(tab, "toy_shelf C3, drum C6")
  tab.click("Toy's shelf")
  expect numbers(tab) == "1: A4 A6 C1 C6 D1 D2 E1 E6 F1 F3 F5; 2: A2 A3 B6 F2 F6"
  tab.click("D2, par 1")
  expect room_of(tab) == "She's at A1. The drum: C1. The toy's shelf: D2."
  expect verdict_of(tab) == "Par 1"
  expect numbers(tab).contains("D2") and not numbers(tab).contains("C1")
}

test "a square where the shelf would be refused has no number, and is still refused" {
  set_time_limit(120s)
  tab = open_game()
  make_room(tab, "6 squares wide")
  place(tab, "toy_shelf A3, drum A6")
  tab.click("Toy's shelf")
  expect numbers(tab) == "2: A2 A3"
  tab.click("D1")
  expect tab.texts(css(".banner")) == ["The drum would fall on her."]
  expect shown_numbers(tab) == "2: A2 A3"
}

test "the maker says when no square gives a par, and play has no numbers" {
  set_time_limit(120s)
  tab = open_game()
  make_room(tab, "6 squares wide")
  place(tab, "bookcase B1")
  tab.click("Toy's shelf")
  expect numbers(tab) == "" and tab.is_visible(no_square)
  tab.click("B2")
  expect tab.is_visible(no_square) and tab.is_visible("The toy's shelf would overlap the bookcase.")
  tab.click("Her")
  expect not tab.is_visible(no_square)
  tab.click("C1")
  tab.click("Toy's shelf")
  expect not tab.is_visible(no_square)
  expect numbers(tab) == "1: A2 A4 E1; 2: A5 A6 B6 C6 F1; 3: D6 E6"
  expect not tab.is_visible(no_square)
  tab.click("D6, par 3")
  tab.click("Play")
  expect score(tab) == ["0", "3"] and numbers(tab) == ""
}

test "another room has its own numbers, which a screen reader is given" {
  set_time_limit(120s)
  tab = open_game()
  copy_room(tab, 6)
  expect numbers(tab) == "4: F5"
  copy_room(tab, 2)
  expect numbers(tab) == "1: B2 B4 E1 E2 F1 F2 F3; 2: A5 A6 B5 B6 C6 D5 E4; 3: D6"
  for _ in 0..3 { tab.press("right") }
  for _ in 0..5 { tab.press("up") }
  expect tab.name_of(css(":focus")) == "D6, par 3"
}

test "a finger gets every number, with the room and its verdict in sight and nothing over them" {
  set_time_limit(120s)
  tab = open_phone()
  for button in ["Rooms", "Make a room", "9 squares wide", "Dresser", "D1", "Toy's shelf"] {
    tab.tap(button)
  }

  expect numbers(tab)
    == "1: A7 A9 C1 F9 H9; 2: A3 A4 A5 A6 C9 D9 E9 F1 I3 I5; 3: B9 G1 G9 I2 I6 I7; 4: A8 H1 I8"
  tab.tap("D1")
  expect_on_phone(tab, "h1, .verdict, #room, .banner, .pieces")

  (boxes, reason) = (tab.bounding_boxes(css(".par")), tab.bounding_box(css(".banner")))
  for box in boxes {
    expect box.height >= 16.0 and not box.overlaps(reason)
    expect boxes.count(other => other.overlaps(box)) == 1
  }

  tab.tap("H1, par 4")
  expect verdict_of(tab) == "Par 4"
}

test "no number or message outlasts its room, even for a moment" {
  set_time_limit(120s)
  tab = open_game(has_motion: each(false, true))
  make_room(tab, "6 squares wide")
  place(tab, "bookcase B1")
  tab.click("Toy's shelf")
  expect numbers(tab) == "" and tab.is_visible(no_square)
  tab.click("Undo")
  expect not tab.is_visible(no_square) and shown_numbers(tab) == ""

  // This room is left before any of its squares' answers has come.
  expect tab.count(css(".trying")) == 1
  copy_room(tab, 6)
  expect shown_numbers(tab) == "" and not tab.is_visible(no_square)
  expect numbers(tab) == "4: F5"

  // The cushion that was on the shelf comes down, and then no square will do.
  tab.press_in("F5, par 4", "delete")
  expect shown_numbers(tab) == "" and not tab.is_visible(no_square)
  expect numbers(tab) == "" and tab.is_visible(no_square)
}

// The room that's kept as "mine", and all that's in the browser's storage.
fn kept(tab: BrowserTab) -> (Text?, List<(Text, Text?)>) {
  wait(2s)
  areas: List<TabStorageArea> = [:local, :session, :device, :tab, :unsent]
  stored = areas.flat_map(area => tab.stored_keys(area).map(key => (key, tab.stored(area, key))))
  (tab.stored_file("rooms/mine")?.text(), stored)
}

test "seeing the numbers changes nothing in the room, its Undo or what's kept" {
  set_time_limit(120s)
  tab = open_game()
  layout = `{"size":6,"child":[0,0],"pieces":[["toy_shelf",2,2]]}`
  mine = `{"design":{"name":"Mine","toy":"duck","layout":` + layout + `},"par":null}`
  tab.store_file("rooms/mine", mine.bytes)
  tab.reload()
  for button in ["Rooms", "Edit Mine"] { tab.click(button) }
  place(tab, "drum C6")
  before = (room_of(tab), verdict_of(tab), kept(tab))
  expect (kept(tab).0 else "").contains("drum")
  tab.click("Toy's shelf")
  expect numbers(tab).ends_with("2: A2 A3 B6 F2 F6")
  tab.click("Rooms")
  expect tab.count(css(".picker .par")) == 0
  tab.click("Close")
  expect (room_of(tab), verdict_of(tab), kept(tab)) == before
  tab.click("Undo")
  expect room_of(tab) == "She's at A1. The toy's shelf: C3." and tab.is_disabled("Undo")
}
