import json
import test_tabs { css, wait }
import ./blueprint { Blueprint }
import ./levels { levels }
import ./page_helpers {
  choose_my_room, choose_room, go, message, score, standing, stars_in_all, copy_room, delete_room,
  make_room, my_rooms, open_game, place, rename, room_of, verdict_of,
}

with test_tabs

test "each change is kept at once, a draft is marked, and the room that was copied is untouched" {
  set_time_limit(120s)
  tab = open_game()
  room_one = room_of(tab)
  copy_room(tab, 1)
  expect my_rooms(tab) == ["My room"]
  place(tab, "out C1")
  tab.click("Undo")
  expect my_rooms(tab) == ["My room"]
  place(tab, "out C1")
  tab.click("Boat")
  rename(tab, "No sofa")
  draft = room_of(tab)
  tab.reload()
  expect tab.is_visible("Room 1 of 18") and room_of(tab) == room_one
  expect my_rooms(tab) == ["No sofa", "Draft"]
  choose_my_room(tab, "No sofa")
  expect room_of(tab) == draft and verdict_of(tab) == "The toy can't be reached"
  expect tab.is_checked("Boat")
    and tab.is_disabled("Undo")
    and tab.is_disabled("Play")
    and tab.is_disabled("Share")
}

test "a made room can be copied, and is deleted only after asking" {
  set_time_limit(120s)
  tab = open_game()
  make_room(tab, "8 squares wide")
  place(tab, "drum H1")
  rename(tab, "First")
  wait(1s)
  make_room(tab, "Copy First")
  expect room_of(tab) == "She's at A1. The drum: H1."
  for button in ["Rooms", "Delete First", "Cancel", "Close"] { tab.click(button) }
  expect my_rooms(tab) == ["First", "Draft", "My room", "Draft"]
  delete_room(tab, "First")
  expect verdict_of(tab) == "Add the toy's shelf"
  delete_room(tab, "My room")
  expect tab.is_visible("Room 1 of 18")
  tab.reload()
  expect my_rooms(tab).is_empty()
}

test "two tabs that make different rooms keep both" {
  set_time_limit(120s)
  (first, second) = (open_game(), open_game())
  copy_room(first, 1)
  wait(1s)
  copy_room(second, 2)
  rename(first, "One")
  rename(second, "Two")
  for tab in [first, second] {
    tab.reload()
    expect my_rooms(tab) == ["One", "Two"]
  }
}

fn saved_room(name: Str, number: Int, par: Int) -> Text {
  layout = json.encode(Blueprint.of(levels[number - 1].start))
  `{"design":{"name":"NAME","toy":"duck","layout":LAYOUT},"par":PAR}`
    .replace("NAME", name)
    .replace("LAYOUT", layout)
    .replace("PAR", "{par}")
}

test "a saved room that can't be read or built is left out, and the others stay" {
  set_time_limit(120s)
  tab = open_game()
  one = saved_room("One", 1, 1)
  tab.store_file("rooms/two", saved_room("Two", 2, 2).bytes)
  for index, damaged in [
    one[..one.size - 20],
    one.replace("duck", "yak"),
    one.replace("One", ""),
    one.replace(`"size":7`, `"size":1000`),
    one.replace(`["cushion",1,0]`, `["cushion",1,4]`),
    one.replace(`["cushion",1,0]`, `["cushion",2,0]`),
  ] {
    tab.store_file("rooms/one-{index}", damaged.bytes)
  }

  tab.reload()
  expect my_rooms(tab) == ["Two"]
  choose_my_room(tab, "Two")
  expect score(tab) == ["0", "2"]
}

test "the par that was saved with a room isn't trusted when it's opened" {
  set_time_limit(120s)
  tab = open_game()
  tab.store_file("rooms/a", saved_room("Boastful", 2, 1).bytes)
  tab.store_file(
    "rooms/b",
    saved_room("Hopeless", 1, 1)
      .replace(`"toy_shelf",4,3`, `"toy_shelf",6,6`)
      .replace(`,["cushion",1,0]`, "").bytes,
  )
  tab.reload()
  choose_my_room(tab, "Boastful")
  expect score(tab) == ["0", "2"]
  choose_my_room(tab, "Hopeless")
  expect verdict_of(tab) == "The toy can't be reached"
}

test "a made room's stars are its own, and don't count toward the 54" {
  set_time_limit(120s)
  tab = open_game()
  make_room(tab, "7 squares wide")
  place(tab, "sofa_left C5, cushion B7, cushion D7, books D7, toy_shelf E4")
  tab.click("Play")
  go(tab, "3 right")
  expect tab.name_of(css(".stars")) == "3 stars"
    and tab.texts(css(".victory button")) == ["Edit", "Share"]
  tab.reload()
  expect tab.texts(css(".brief h2")) == ["My room"] and standing(tab) == "A1 after 0"
  tab.click("Rooms")
  expect tab.is_visible("0 of 54 stars") and tab.name_of(css(".my-rooms .stars")) == "3 stars"
  expect tab.name_of(css(".rooms button:nth-child(1) .stars")) == "0 stars"
  tab.click("Edit My room")
  place(tab, "drum G1")
  tab.click("Rooms")
  expect tab.name_of(css(".my-rooms .stars")) == "0 stars"
  for button in ["Close", "Undo", "Boat", "Rooms"] { tab.click(button) }
  expect tab.name_of(css(".my-rooms .stars")) == "3 stars"
}

test "a try belongs to its layout, whatever the name and the order of placing" {
  set_time_limit(120s)
  tab = open_game()
  copy_room(tab, 2)
  rename(tab, "Wrong Way First")
  tab.click("Play")
  go(tab, "1 left")
  expect standing(tab) == "B1 after 1" and my_rooms(tab) == ["Wrong Way First", "1 run so far"]
  choose_room(tab, 2)
  expect standing(tab) == "C1 after 0"
  choose_my_room(tab, "Wrong Way First")
  tab.click("Edit")
  place(tab, "out F4")
  expect verdict_of(tab) == "Par 3"
  tab.click("Play")
  expect standing(tab) == "C1 after 0"
  tab.click("Edit")
  expect tab.is_disabled("Undo")
  place(tab, "cupboard F4")
  rename(tab, "Mine")
  expect verdict_of(tab) == "Par 2"
  tab.click("Play")
  expect standing(tab) == "B1 after 1"
  tab.reload()
  expect standing(tab) == "B1 after 1" and tab.texts(css(".brief h2")) == ["Mine"]
  go(tab, "2 right")
  expect tab.name_of(css(".stars")) == "3 stars"
  delete_room(tab, "Mine")
  expect my_rooms(tab).is_empty() and tab.is_visible("Room 2 of 18")
  tab.reload()
  expect tab.is_visible("Room 2 of 18") and stars_in_all(tab) == "0 of 54 stars"
}

test "a made room has hints and dead ends, and leaves the try of the room that it copies" {
  set_time_limit(120s)
  tab = open_game()
  go(tab, "1 right")
  copy_room(tab, 1)
  tab.click("Play")
  go(tab, "2 right")
  expect message(tab) == ["She's stuck", "1 run must be undone to bring the teddy back in reach."]
  for key in ["z", "h", "enter"] { tab.press(key) }
  expect message(tab)[0] == "She got the teddy!" and tab.is_focused("Edit")
  choose_room(tab, 1)
  expect standing(tab) == "B1 after 1"
}

test "if the room last played has become a draft, a reload opens one of the 18 from then on" {
  set_time_limit(120s)
  tab = open_game()
  choose_room(tab, 3)
  copy_room(tab, 1)
  for button in ["Play", "Edit"] { tab.click(button) }
  place(tab, "out E4")
  tab.reload()
  expect tab.is_visible("Room 3 of 18")
  choose_my_room(tab, "My room")
  place(tab, "toy_shelf E4")
  tab.reload()
  expect tab.is_visible("Room 3 of 18") and my_rooms(tab) == ["My room"]
}

test "a room that another tab edits or deletes can still be played to its end" {
  set_time_limit(120s)
  first = open_game()
  copy_room(first, 2)
  first.click("Play")
  second = open_game()
  second.click("Edit")
  place(second, "out F4")
  go(first, "1 left")
  expect score(first) == ["1", "2"]
  if each(true, false) {
    first.click("Edit")
    expect verdict_of(first) == "Par 3"
  } else {
    delete_room(second, "My room")
    go(first, "2 right")
    expect first.name_of(css(".stars")) == "3 stars" and my_rooms(first).is_empty()
  }
}

test "a deleted room's try and stars come back with its layout" {
  set_time_limit(120s)
  tab = open_game()
  copy_room(tab, 2)
  tab.click("Play")
  go(tab, "1 right, 1 right, 2 left")
  tab.click("Undo")
  delete_room(tab, "My room")
  expect tab.is_visible("Room 1 of 18")
  tab.reload()
  copy_room(tab, 2)
  expect my_rooms(tab) == ["My room", "2 runs so far"]
  tab.click("Rooms")
  expect tab.name_of(css(".my-rooms .stars")) == "2 stars" and tab.is_visible("0 of 54 stars")
  expect tab.name_of(css(".rooms button:nth-child(2) .stars")) == "0 stars"
  expect tab.count(css(".rooms .try")) == 0
  for button in ["Close", "Play"] { tab.click(button) }
  expect standing(tab) == "E1 after 2"
}
