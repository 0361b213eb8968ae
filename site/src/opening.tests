// Which room comes into play, and whether it's left alone or opened as it's kept.
import test_tabs { css, wait }
import ./page_helpers {
  choose_my_room, choose_room, copy_room, delete_room, go, her_square, make_room, message,
  open_game, rename, score, standing,
}

with test_tabs

test "choosing the room that's open keeps the runs so far" {
  tab = open_game()
  tab.click("1 cartwheel to the right")
  choose_room(tab, 1)
  expect score(tab) == ["1", "1"]
}

test "choosing the room that's just been won starts it afresh, and that new try is kept" {
  tab = open_game()
  tab.click("3 cartwheels to the right")
  choose_room(tab, 1)
  expect her_square(tab) == "A1" and score(tab) == ["0", "1"]
  tab.click("1 cartwheel to the right")
  expect score(tab) == ["1", "1"]
  tab.reload()
  expect her_square(tab) == "B1" and score(tab) == ["1", "1"]
}

test "a smaller room can be chosen in mid-spin, or while aiming beyond its walls" {
  tab = open_game(has_motion: true)
  choose_room(tab, 17)
  tab.click(each("3 cartwheels to the left", "3 cartwheels to the right"))
  choose_room(tab, 2)
  wait(1s)
  expect her_square(tab) == "C1" and message(tab)[0] == "How many cartwheels?"
}

test "choosing the made room that's open leaves it alone, until another has been opened" {
  set_time_limit(120s)
  tab = open_game()
  copy_room(tab, 2)
  tab.click("Play")
  go(tab, "1 left")
  tab.click("Start over")
  choose_my_room(tab, "My room")
  tab.click("Undo")
  expect standing(tab) == "B1 after 1"
  tab.click("Start over")
  choose_room(tab, 2)
  choose_my_room(tab, "My room")
  expect standing(tab) == "C1 after 0" and tab.is_disabled("Undo")
}

test "choosing the made room that's open takes up another tab's later try" {
  set_time_limit(120s)
  first = open_game()
  copy_room(first, 9)
  first.click("Play")
  second = open_game()
  expect second.texts(css(".brief h2")) == ["My room"]
  go(first, "1 right, 2 right")
  go(second, "1 right")
  expect standing(first) == "D1 after 2"
  choose_my_room(first, "My room")
  expect standing(first) == "B1 after 1"
}

test "deleting the room that's in the maker brings back the made room that was behind it" {
  set_time_limit(120s)
  tab = open_game()
  copy_room(tab, 2)
  tab.click("Play")
  go(tab, "1 left")
  make_room(tab, "6 squares wide")
  rename(tab, "Spare")
  delete_room(tab, "Spare")
  expect tab.texts(css(".brief h2")) == ["My room"] and standing(tab) == "B1 after 1"
  tab.reload()
  expect tab.texts(css(".brief h2")) == ["My room"] and standing(tab) == "B1 after 1"
}

test "one of the 18 that was behind the maker comes back as it was left, even if it's won" {
  set_time_limit(120s)
  tab = open_game()
  go(tab, "3 right")
  won = standing(tab)
  copy_room(tab, 2)
  delete_room(tab, "My room")
  expect tab.is_visible("She got the teddy!") and standing(tab) == won
}

test "deleting the room in play opens the one of the 18 that this tab last had" {
  set_time_limit(120s)
  first = open_game()
  choose_room(first, 3)
  copy_room(first, 2)
  first.click("Play")
  if each(false, true) { first.reload() }
  choose_room(open_game(), 9)
  delete_room(first, "My room")
  expect first.is_visible("Room 3 of 18")
}
