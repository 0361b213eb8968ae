import test_tabs { BrowserTab, css, role }
import ./helpers { step_of, tangle }
import ./page_helpers {
  button_on, choose_room, copy_room, expect_on_phone, go, her_square, make_room, open_game,
  open_phone, phone_height, place, rename, room_of, score, verdict_of,
}
import ./wording { name_tool }

with test_tabs

test "pieces land where they fall, and the room has a par once it has a shelf" {
  set_time_limit(120s)
  tab = open_game()
  make_room(tab, "7 squares wide")
  expect room_of(tab).trim() == "She's at A1." and tab.count(css(".squares button")) == 49
  place(tab, "sofa_left C5, cushion B7, cushion D7, books D7")
  expect room_of(tab)
    == "She's at A1. The sofa: C1 D1 E1 C2. A cushion: B1. A cushion: D2. A pile of books: D3."
  expect verdict_of(tab) == "Add the toy's shelf"
  place(tab, "toy_shelf E4")
  expect verdict_of(tab) == "Par 1"
}

test "a change that's refused says why, and leaves nothing to undo" {
  set_time_limit(120s)
  tab = open_game()
  copy_room(tab, 1)
  before = room_of(tab)
  for (step, reason) in [
    ("cushion A5", "A cushion would fall on her."),
    ("mattress F1", "The mattress would stick out of the room."),
    ("drum D1", "The drum would overlap the sofa."),
    ("drum A1", "The drum would overlap her."),
    ("her B1", "She would overlap a cushion."),
    ("out G7", "There's no piece there to take out."),
  ] {
    place(tab, step)
    expect tab.texts(css(".banner")) == [reason]
    expect room_of(tab) == before and verdict_of(tab) == "Par 1" and tab.is_disabled("Undo")
  }

  place(tab, "toy_shelf E4, her A3")
  expect tab.count(css(".banner")) == 0 and tab.is_disabled("Undo")
}

test "Undo takes back one change at a time, falls and all, until the maker is left" {
  set_time_limit(120s)
  tab = open_game()
  copy_room(tab, 1)
  before = room_of(tab)
  place(tab, "out C1")
  without_sofa = room_of(tab)
  expect without_sofa
    == "She's at A1. The toy's shelf: E4. A pile of books: D2. A cushion: B1. A cushion: D1."
  expect verdict_of(tab) == "The toy can't be reached"
  place(tab, "drum G7")
  tab.click("Undo")
  expect room_of(tab) == without_sofa
  tab.click("Undo")
  expect room_of(tab) == before and verdict_of(tab) == "Par 1" and tab.is_disabled("Undo")
  place(tab, "out C1")
  choose_room(tab, 1)
  expect room_of(tab) == before and score(tab) == ["0", "1"]
  copy_room(tab, 2)
  expect tab.is_disabled("Undo")
}

test "a room with too many scenes is too tangled to check" {
  set_time_limit(120s)
  tab = open_game()
  make_room(tab, "9 squares wide")
  place(tab, tangle)
  expect verdict_of(tab) == "Too tangled to check" and tab.is_disabled("Play")
  place(tab, "out A1")
  expect verdict_of(tab) == "Par 5"
  tab.click("Play")
  go(tab, "2 left, 1 right, 1 left, 1 left, 1 left")
  expect tab.name_of(css(".stars")) == "3 stars"
}

// What the maker says along the way, as `use` takes each step.
fn build_a_loft(tab: BrowserTab, use: fn(Str)) {
  for step in ["cupboard A3", "drum A6", "out A3"] { use(step) }
  expect tab.texts(css(".banner")) == ["The drum would fall on her."]
  expect room_of(tab) == "She's at A1. A cupboard: A3. The drum: A4."
  for (step, verdict) in [
    ("toy_shelf B1", "She can already reach the toy"),
    ("toy_shelf C5", "The toy can't be reached"),
    ("toy_shelf F6", "Par 3"),
  ] {
    use(step)
    expect verdict_of(tab) == verdict
  }

  use("her A6")
  expect her_square(tab) == "A5"
  use("out A3")
  expect room_of(tab) == "She's at A2. The drum: A1. The toy's shelf: F6."
}

fn press_until(tab: BrowserTab, key: Str, target: Str) {
  for _ in 0..40 {
    if tab.is_focused(target) { return }
    tab.press(key)
  }

  expect tab.is_focused(target)
}

test "a room can be made with keys alone" {
  set_time_limit(120s)
  tab = open_game()
  for (key, button) in [("tab", "Rooms"), ("shift+tab", "Make a room"), ("tab", "6 squares wide")] {
    press_until(tab, key, button)
    tab.press("enter")
  }

  tab.press("left")
  build_a_loft(tab, step => {
    (tool, square) = step_of(step)
    tab.press("tab")
    press_until(tab, "right", role(:radio, name_tool(tool)))
    tab.press("shift+tab")
    for key in ["left", "down"] {
      for _ in 0..6 { tab.press(key) }
    }

    for _ in 0..square.x { tab.press("right") }
    for _ in 0..square.y { tab.press("up") }
    tab.press(if square.y % 2 == 0 { "enter" } else { "space" })
  })

  tab.press("z")
  expect her_square(tab) == "A5"
  for key in ["up", "delete"] { tab.press(key) }
  expect room_of(tab) == "She's at A4. A cupboard: A3. The toy's shelf: F6."
}

test "a room can be made by finger, with it, its verdict and the pieces all in sight" {
  set_time_limit(120s)
  tab = open_phone()
  for button in ["Rooms", "Make a room", "6 squares wide"] { tab.tap(button) }
  build_a_loft(tab, step => {
    (tool, square) = step_of(step)
    tab.tap(name_tool(tool))
    tab.tap(button_on(square))
    expect_on_phone(tab, "h1, .verdict, #room, .tools, .pieces")
  })

  for width in [390, 320] {
    tab.resize(width, phone_height)
    expect not tab.overflows_horizontally(css("html"))
  }
}

test "the game's keys leave its try alone while the maker is open" {
  set_time_limit(120s)
  tab = open_game()
  go(tab, "1 right")
  copy_room(tab, 2)
  for key in ["z", "r", "h", "right", "enter"] { tab.press(key) }
  choose_room(tab, 1)
  expect her_square(tab) == "B1" and score(tab) == ["1", "1"]
}

test "Undo takes back a new toy, and a whole spell of typing" {
  set_time_limit(120s)
  tab = open_game()
  copy_room(tab, 2)
  field = css(".naming input")
  expect tab.value(field) == "My room" and tab.is_checked("Duck")
  tab.click("Rocket")
  for name in ["Z", "Zo", "Zoë"] { rename(tab, name) }
  tab.press("z")
  expect tab.value(field) == "Zoëz" and tab.is_checked("Rocket")
  place(tab, "out F4")
  tab.click("Undo")
  expect tab.value(field) == "Zoëz" and verdict_of(tab) == "Par 2"
  tab.click("Undo")
  expect tab.value(field) == "My room" and tab.is_checked("Rocket")
  tab.click("Undo")
  expect tab.is_checked("Duck") and tab.is_disabled("Undo")
}

test "a name that's empty or too long is refused, and the room keeps the one that it had" {
  set_time_limit(120s)
  tab = open_game()
  copy_room(tab, 2)
  for refused in ["", " ", "x".repeat(31)] {
    rename(tab, "🧸".repeat(30))
    expect tab.count(css(".problem")) == 0 and tab.is_enabled("Undo")
    rename(tab, refused)
    expect tab.texts(css(".problem")) == ["A name has 1 to 30 characters, so it's still “My room”."]
    expect tab.is_disabled("Undo")
  }
}

test "clicking and typing at random in the maker breaks nothing" {
  set_time_limit(240s)
  tab = open_game(has_motion: each(false, true))
  copy_room(tab, 9)
  tab.run_random_steps(60)
}
