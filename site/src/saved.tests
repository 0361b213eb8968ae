import test_tabs { BrowserTab, TabStorageArea, css, role, wait }
import ./helpers { moves_of }
import ./page_helpers {
  choose_room, copy_room, follow_hints, go, message, my_rooms, open_game, standing, stars_in_all,
}

with test_tabs

// These are the texts that the page saved before it kept tries.
fn open_earlier_save(scores: Str, room: Str) -> BrowserTab {
  tab = open_game()
  tab.store(:local, "scores", scores)
  tab.store(:local, "room", room)
  tab.reload()
  tab
}

test "the stars and the room that an earlier version saved carry over, and can be bettered" {
  scores = `{"fewest_runs":{"Three Little Steps":1,"Wrong Way First":4}}`
  tab = open_earlier_save(scores, `"Wrong Way First"`)
  expect tab.is_visible("Room 2 of 18") and stars_in_all(tab) == "5 of 54 stars"
  go(tab, "1 left, 2 right")
  tab.reload()
  expect stars_in_all(tab) == "6 of 54 stars"
}

test "a slower win doesn't spoil a score that an earlier version saved" {
  tab = open_earlier_save(`{"fewest_runs":{"Over the Sofa":3}}`, `"Over the Sofa"`)
  go(tab, "1 right")
  follow_hints(tab)
  expect tab.name_of(css(".stars")) == "2 stars"
  tab.reload()
  expect stars_in_all(tab) == "3 of 54 stars"
}

// Each room that the list marks as having a try, with what the mark says.
fn marks(tab: BrowserTab) -> Text {
  tab.click("Rooms")
  texts = tab.texts(css(".rooms button:has(.try) :is(.name, .try)"))
  tab.click("Close")
  texts.join(", ")
}

test "a try outlasts a reload with every run counted, and a room that's won opens afresh" {
  set_time_limit(120s)
  tab = open_game()
  choose_room(tab, 18)
  go(tab, "3 left, 2 right, 2 left, 1 left, 1 right, 2 left")
  scene = tab.name_of(css("#room"))
  tab.reload()
  expect standing(tab) == "C1 after 6" and tab.name_of(css("#room")) == scene
  go(tab, "2 right")
  expect message(tab) == ["She got the robot!", "That took 7 runs, and it can't be done in fewer."]
  expect tab.name_of(css(".stars")) == "3 stars"
  tab.reload()
  expect standing(tab) == "H1 after 0" and marks(tab) == ""
  tab.click("Rooms")
  expect tab.name_of(css(".rooms button:nth-child(18) .stars")) == "3 stars"
}

test "each room keeps its own try, and Undo goes back through it to the start" {
  set_time_limit(120s)
  tab = open_game()
  choose_room(tab, 9)
  go(tab, "1 right, 2 right")
  choose_room(tab, 2)
  go(tab, "1 left")
  expect marks(tab) == "2. Wrong Way First, 1 run so far, 9. Moving Day, 2 runs so far"
  choose_room(tab, 9)
  expect standing(tab) == "D1 after 2"
  tab.click("Undo")
  expect standing(tab) == "B1 after 1"
  tab.reload()
  expect standing(tab) == "B1 after 1"
  tab.click("Undo")
  expect standing(tab) == "A1 after 0" and tab.is_disabled("Undo")
  expect marks(tab) == "2. Wrong Way First, 1 run so far"
}

test "a run is kept while it plays out, and so is what Start over or its Undo leaves" {
  tab = open_game(has_motion: true)
  choose_room(tab, 2)
  go(tab, "1 left")
  wait(1600ms)
  expect message(tab)[1] == "Quarter 1 of 1…"
  tab.reload()
  expect standing(tab) == "B1 after 1" and message(tab)[0] == "How many cartwheels?"
  for button in ["Start over", "Undo"] { tab.click(button) }
  tab.reload()
  expect standing(tab) == "B1 after 1" and message(tab)[0] == "How many cartwheels?"
  tab.click("Start over")
  tab.reload()
  expect standing(tab) == "C1 after 0" and tab.is_disabled("Undo")
}

test "Next room comes back to a try, and undoing a win keeps the runs before it" {
  tab = open_game()
  choose_room(tab, 2)
  go(tab, "1 left")
  choose_room(tab, 1)
  go(tab, "3 right")
  tab.click("Next room")
  expect standing(tab) == "B1 after 1"
  go(tab, "2 right")
  tab.click("Undo")
  tab.reload()
  expect standing(tab) == "B1 after 1" and stars_in_all(tab) == "6 of 54 stars"
}

fn store_try(tab: BrowserTab, room: Int, text: Str) {
  tab.store_file("tries/{levels[room - 1].name}", text.bytes)
}

fn try_of(moves: Str) -> Text { json.encode(Try { moves: moves_of(moves) }) }

test "a kept try that's refused or gets the toy is dropped whole, and earns nothing" {
  tab = open_game()
  store_try(tab, 10, try_of("1 left, 1 right, 3 right"))
  store_try(tab, 1, try_of("3 right"))
  store_try(tab, 2, try_of("1 left"))
  tab.reload()
  for (room, expected) in [(1, "A1 after 0"), (10, "C1 after 0"), (2, "B1 after 1")] {
    choose_room(tab, room)
    expect standing(tab) == expected and tab.is_enabled("Undo") == (room == 2)
  }

  expect stars_in_all(tab) == "0 of 54 stars"
  expect marks(tab) == "2. Wrong Way First, 1 run so far"
}

test "a kept try that can't be read is dropped whole, and the others stay" {
  set_time_limit(120s)
  tab = open_game()
  store_try(tab, 2, `{"moves":[{"way":"left","count":1}]}`)
  for damaged in [
    `{"moves":[{"way":"right","count":1},{"way":"ri`,
    `{"moves":[{"way":"right","count":1},{"way":"up","count":1}]}`,
    `{"moves":[{"way":"right","count":1},{"way":"right","count":0}]}`,
    `{"moves":[{"way":"right","count":1},{"way":"right","count":9223372036854775807}]}`,
    "null",
  ] {
    store_try(tab, 1, damaged)
    tab.reload()
    expect standing(tab) == "A1 after 0"
    go(tab, "2 right")
    tab.reload()
    expect standing(tab) == "C1 after 1"
  }

  choose_room(tab, 2)
  expect standing(tab) == "B1 after 1"
}

test "a very long try comes back with every run counted" {
  tab = open_game()
  store_try(tab, 13, try_of("3 left" + ", 1 right, 1 left".repeat(1000)))
  tab.reload()
  choose_room(tab, 13)
  expect standing(tab) == "C1 after 2001"
  tab.click("Undo")
  expect standing(tab) == "D1 after 2000"
}

test "two tabs in different rooms keep both tries" {
  set_time_limit(120s)
  (first, second) = (open_game(), open_game())
  choose_room(first, 9)
  choose_room(second, 2)
  go(first, "1 right")
  go(second, "1 left")
  go(first, "2 right")
  expect marks(second) == "2. Wrong Way First, 1 run so far, 9. Moving Day, 2 runs so far"
  third = open_game()
  expect standing(third) == "D1 after 2"
  choose_room(third, 2)
  expect standing(third) == "B1 after 1"
}

test "of two tabs in one room, the later change is kept, and the other tab can come back to it" {
  set_time_limit(120s)
  (first, second) = (open_game(), open_game())
  go(first, "1 right, 1 right")
  go(second, "1 right")
  expect standing(first) == "C1 after 2"
  if each(true, false) { first.reload() } else { choose_room(first, 1) }
  expect standing(first) == "B1 after 1"
}

test "wins in two tabs are both kept" {
  (first, second) = (open_game(), open_game())
  choose_room(second, 2)
  follow_hints(first)
  follow_hints(second)
  expect first.is_visible("Room 1 of 18") and first.is_visible("You have 6 of 54 stars.")
}

test "nonsense in the browser's storage starts a new game" {
  tab = open_game()
  for key in ["scores", "room"] { tab.store(:local, key, "\"The Attic\"") }
  tab.store(:unsent, "wins", "\"The Attic\"")
  tab.reload()
  tab.click("3 cartwheels to the right")
  expect tab.is_visible("You have 3 of 54 stars.")
}

test "with storage full, the player is told, and a try lasts as long as the page" {
  tab = open_game()
  tab.set_storage_full(true)
  go(tab, "1 right")
  expect tab.has_text(role(:alert), "Your changes couldn't be saved on this device.")
  for room in [1, 2, 1] { choose_room(tab, room) }
  expect standing(tab) == "B1 after 1"
}

// What the page has saved, ever since it has had made rooms, after the steps of the next test.
// Players have such data, so later versions have to open it too.
const copy_id = "001803891600000-e3936824-a31b-41ac-a650-232ec71f9bdc"

const copy_key = `{"size":6,"child":[2,0],"pieces":[["armchair_left",0,0],["cushion",0,2],`
  + `["books",0,3],["cushion",3,0],["toy_shelf",3,4],["cupboard",5,3]]}`

const copy_record = `{"design":{"name":"My room","toy":"duck","layout":{"size":6,"child":[2,0],`
  + `"pieces":[["cupboard",5,3],["toy_shelf",3,4],["armchair_left",0,0],["books",0,3],`
  + `["cushion",3,0],["cushion",0,2]]}},"par":2}`

fn saved_texts(id: Str) -> List<(TabStorageArea, Text, Text)> {
  [
    (:local, "room", `"Moving Day"`),
    (:local, "made-room", json.encode(id)),
    (:unsent, "wins", `{"fewest_runs":{"Three Little Steps":1}}`),
    (:unsent, "made-wins", `{"fewest_runs":{` + json.encode(copy_key) + `:2}}`),
  ]
}

fn saved_files(id: Str) -> List<(Text, Text)> {
  [
    ("tries/Moving Day", `{"moves":[{"way":"right","count":1}]}`),
    ("made-tries/{copy_key}", `{"moves":[{"way":"left","count":1}]}`),
    ("rooms/{id}", copy_record),
  ]
}

test "each store has the name and the contents that it has always had" {
  set_time_limit(120s)
  tab = open_game()
  go(tab, "3 right")
  choose_room(tab, 9)
  go(tab, "1 right")
  copy_room(tab, 2)
  tab.click("Play")
  go(tab, "1 left, 2 right")
  tab.click("Undo")
  wait(2s)
  id = json.decode<Text>(tab.stored(:local, "made-room") else panic("no room was played"))
  for (area, key, text) in saved_texts(id) { expect tab.stored(area, key) == text }
  for (key, text) in saved_files(id) { expect tab.stored_file(key)?.text() == text }
}

test "the stars, tries and made room that an earlier version saved all carry over" {
  set_time_limit(120s)
  tab = open_game()
  for (area, key, text) in saved_texts(copy_id) { tab.store(area, key, text) }
  for (key, text) in saved_files(copy_id) { tab.store_file(key, text.bytes) }
  tab.reload()
  expect tab.texts(css(".brief h2")) == ["My room"] and standing(tab) == "B1 after 1"
  expect my_rooms(tab) == ["My room", "1 run so far"]
  expect marks(tab) == "9. Moving Day, 1 run so far" and stars_in_all(tab) == "3 of 54 stars"
  tab.click("Rooms")
  expect tab.name_of(css(".my-rooms .stars")) == "3 stars"
}
