import test_tabs { css }
import ./helpers { tangle }
import ./page_helpers {
  choose_room, copy_room, make_room, open_game, place, room_of, score, verdict_of,
}

with test_tabs

test "pieces land where they fall, and the room has a par once it has a shelf" {
  tab = open_game()
  make_room(tab, "7 squares wide")
  expect room_of(tab).trim() == "She's at A1." and tab.count(css(".squares button")) == 49
  place(tab, "sofa_left C5, cushion B7, cushion D7, books D7")
  expect room_of(tab)
    == "She's at A1. The sofa: C1 D1 E1 C2. A cushion: B1. A cushion: D2. A pile of books: D3."
  expect verdict_of(tab) == "Add the toy's shelf"
  place(tab, "toy_shelf E4")
  expect verdict_of(tab) == "Par 1"
}

test "a change that's refused says why, and leaves nothing to undo" {
  tab = open_game()
  copy_room(tab, 1)
  before = room_of(tab)
  for (step, reason) in [
    ("cushion A5", "A cushion would fall on her."),
    ("mattress F1", "The mattress would stick out of the room."),
    ("drum D1", "The drum would overlap the sofa."),
    ("drum A1", "The drum would overlap her."),
    ("her B1", "She would overlap a cushion."),
    ("out G7", "There's no piece there to take out."),
  ] {
    place(tab, step)
    expect tab.texts(css(".banner")) == [reason]
    expect room_of(tab) == before and verdict_of(tab) == "Par 1" and tab.is_disabled("Undo")
  }

  place(tab, "toy_shelf E4, her A3")
  expect tab.count(css(".banner")) == 0 and tab.is_disabled("Undo")
}

test "Undo takes back one change at a time, falls and all, until the maker is left" {
  tab = open_game()
  copy_room(tab, 1)
  before = room_of(tab)
  place(tab, "out C1")
  without_sofa = room_of(tab)
  expect without_sofa
    == "She's at A1. The toy's shelf: E4. A pile of books: D2. A cushion: B1. A cushion: D1."
  expect verdict_of(tab) == "The toy can't be reached"
  place(tab, "drum G7")
  tab.click("Undo")
  expect room_of(tab) == without_sofa
  tab.click("Undo")
  expect room_of(tab) == before and verdict_of(tab) == "Par 1" and tab.is_disabled("Undo")
  place(tab, "out C1")
  choose_room(tab, 1)
  expect room_of(tab) == before and score(tab) == ["0", "1"]
  copy_room(tab, 2)
  expect tab.is_disabled("Undo")
}

test "a room with too many scenes is too tangled to check" {
  set_time_limit(120s)
  tab = open_game()
  make_room(tab, "9 squares wide")
  place(tab, tangle)
  expect verdict_of(tab) == "Too tangled to check"
  place(tab, "out A1")
  expect verdict_of(tab) == "Par 5"
}
