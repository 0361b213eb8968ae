// What the maker keeps, and what it can undo, as other tabs and the list of rooms are used.
import test_tabs { BrowserTab, becomes_true, css, role }
import ./page_helpers {
  choose_my_room, copy_room, delete_room, edit_my_room, expect_on_phone, go, my_rooms, open_game,
  open_phone, place, rename, room_of, says_changed_elsewhere, score, verdict_of,
}

with test_tabs

fn has_cupboard(tab: BrowserTab) -> Bool { room_of(tab).contains("A cupboard: F4.") }

test "a maker takes up another tab's change, says so, and begins its Undo afresh" {
  set_time_limit(120s)
  first = open_game()
  copy_room(first, 2)
  expect has_cupboard(first) and verdict_of(first) == "Par 2"
  expect becomes_true(10s, () => first.is_visible("D5, par 2"))
  second = open_game()
  edit_my_room(second, "My room")
  place(second, "out F4")
  expect not has_cupboard(first) and verdict_of(first) == "Par 3"
  expect becomes_true(10s, () => first.is_visible("D5, par 3"))
  expect says_changed_elsewhere(first)
  expect not says_changed_elsewhere(second) and second.is_enabled("Undo")

  first.click("Rocket")
  expect not says_changed_elsewhere(first)
  expect second.is_checked("Rocket") and says_changed_elsewhere(second)
  expect second.is_disabled("Undo")
  first.click("Undo")
  expect first.is_checked("Duck") and not has_cupboard(first) and first.is_disabled("Undo")

  first.reload()
  expect my_rooms(first) == ["My room"]
  edit_my_room(first, "My room")
  expect first.is_checked("Duck") and not has_cupboard(first)
  first.click("Play")
  expect score(first) == ["0", "3"]
}

test "what another tab does with another room leaves the maker alone" {
  set_time_limit(120s)
  first = open_game()
  copy_room(first, 1)
  place(first, "out C1")
  second = open_game()
  copy_room(second, 2)
  rename(second, "Gift")
  second.click("Play")
  go(second, "1 left, 2 right")
  expect second.is_visible(css(".victory")) and not says_changed_elsewhere(first)
  first.click("Undo")
  expect room_of(first).contains("The sofa") and verdict_of(first) == "Par 1"
}

test "a room that another tab has deleted can still be edited, and its next change keeps it" {
  set_time_limit(120s)
  first = open_game()
  copy_room(first, 2)
  place(first, "out F4")
  second = open_game()
  delete_room(second, "My room")
  expect verdict_of(first) == "Par 3" and not says_changed_elsewhere(first)
  first.click("Undo")
  expect verdict_of(first) == "Par 2" and my_rooms(second) == ["My room"]
}

test "a hidden tab takes up a change too, and a phone has the message and the pieces in sight" {
  set_time_limit(120s)
  first = open_phone()
  copy_room(first, 2)
  first.hide()
  second = open_game()
  edit_my_room(second, "My room")
  place(second, "out F4")
  first.show()
  expect verdict_of(first) == "Par 3" and says_changed_elsewhere(first)
  expect_on_phone(first, ".verdict, .elsewhere p, #room, .tools, .pieces")
}

test "choosing the draft that's in the maker, or its Edit, leaves the maker as it was" {
  set_time_limit(120s)
  tab = open_game()
  copy_room(tab, 1)
  place(tab, "out C1")
  expect verdict_of(tab) == "The toy can't be reached"
  choose_my_room(tab, "My room")
  expect tab.count(css(".picker")) == 0 and tab.is_enabled("Undo")
  edit_my_room(tab, "My room")
  expect tab.count(css(".picker")) == 0 and tab.is_checked("Take out")
  tab.click("Undo")
  expect room_of(tab).contains("The sofa") and verdict_of(tab) == "Par 1"

  // With a par, its tile opens it to play.
  tab.click("Rocket")
  choose_my_room(tab, "My room")
  expect score(tab) == ["0", "1"]
  tab.click("Edit")
  expect tab.is_disabled("Undo")
}

test "a change that couldn't be saved gives way to another tab's later one, and only to that" {
  set_time_limit(120s)
  first = open_game()
  copy_room(first, 2)
  first.set_storage_full(true)
  first.click("Rocket")
  expect first.has_text(role(:alert), "Your changes couldn't be saved on this device.")
  first.set_storage_full(false)
  second = open_game()
  copy_room(second, 1)
  rename(second, "Other")
  expect first.is_checked("Rocket") and not says_changed_elsewhere(first)
  edit_my_room(second, "My room")
  place(second, "out F4")
  expect verdict_of(first) == "Par 3" and first.is_checked("Duck") and says_changed_elsewhere(first)
  copy_room(first, 3)
  expect verdict_of(second) == "Par 3" and not says_changed_elsewhere(second)
}
