import json
import test_tabs { css, wait }
import ./blueprint { Blueprint }
import ./levels { levels }
import ./page_helpers {
  choose_my_room, copy_room, delete_room, make_room, my_rooms, open_game, place, rename, room_of,
  verdict_of,
}

with test_tabs

test "each change is kept at once, a draft is marked, and the room that was copied is untouched" {
  set_time_limit(120s)
  tab = open_game()
  room_one = room_of(tab)
  copy_room(tab, 1)
  expect my_rooms(tab) == ["My room"]
  place(tab, "out C1")
  tab.click("Undo")
  expect my_rooms(tab) == ["My room"]
  place(tab, "out C1")
  tab.click("Boat")
  rename(tab, "No sofa")
  draft = room_of(tab)
  tab.reload()
  expect tab.is_visible("Room 1 of 18") and room_of(tab) == room_one
  expect my_rooms(tab) == ["No sofa", "Draft"]
  choose_my_room(tab, "No sofa")
  expect room_of(tab) == draft and verdict_of(tab) == "The toy can't be reached"
  expect tab.is_checked("Boat") and tab.is_disabled("Undo")
}

test "a made room can be copied, and is deleted only after asking" {
  set_time_limit(120s)
  tab = open_game()
  make_room(tab, "8 squares wide")
  place(tab, "drum H1")
  rename(tab, "First")
  wait(1s)
  make_room(tab, "Copy First")
  expect room_of(tab) == "She's at A1. The drum: H1."
  for button in ["Rooms", "Delete First", "Cancel", "Close"] { tab.click(button) }
  expect my_rooms(tab) == ["First", "Draft", "My room", "Draft"]
  delete_room(tab, "First")
  expect verdict_of(tab) == "Add the toy's shelf"
  delete_room(tab, "My room")
  expect tab.is_visible("Room 1 of 18")
  tab.reload()
  expect my_rooms(tab).is_empty()
}

test "two tabs that make different rooms keep both" {
  set_time_limit(120s)
  (first, second) = (open_game(), open_game())
  copy_room(first, 1)
  wait(1s)
  copy_room(second, 2)
  rename(first, "One")
  rename(second, "Two")
  for tab in [first, second] {
    tab.reload()
    expect my_rooms(tab) == ["One", "Two"]
  }
}

fn saved_room(name: Str, number: Int, par: Int) -> Text {
  layout = json.encode(Blueprint.of(levels[number - 1].start))
  `{"design":{"name":"NAME","toy":"duck","layout":LAYOUT},"par":PAR}`
    .replace("NAME", name)
    .replace("LAYOUT", layout)
    .replace("PAR", "{par}")
}

test "a saved room that can't be read or built is left out, and the others stay" {
  set_time_limit(120s)
  tab = open_game()
  one = saved_room("One", 1, 1)
  tab.store_file("rooms/two", saved_room("Two", 2, 2).bytes)
  for index, damaged in [
    one[..one.size - 20],
    one.replace("duck", "yak"),
    one.replace("One", ""),
    one.replace(`"size":7`, `"size":1000`),
    one.replace(`["cushion",1,0]`, `["cushion",1,4]`),
    one.replace(`["cushion",1,0]`, `["cushion",2,0]`),
  ] {
    tab.store_file("rooms/one-{index}", damaged.bytes)
  }

  tab.reload()
  expect my_rooms(tab) == ["Two"]
  for button in ["Rooms", "Edit Two"] { tab.click(button) }
  expect verdict_of(tab) == "Par 2"
}
