import json
import test_tabs { css }
import ./levels { levels }
import ./page_helpers { choose_room, follow_hints, message, open_game, score }
import ./scores { Scores }

with test_tabs

test "a win at par earns three stars, which outlast a reload, as does the room" {
  tab = open_game()
  tab.click("3 cartwheels to the right")
  expect message(tab)[1] == "That took 1 run, and it can't be done in fewer."
  expect tab.name_of(css(".stars")) == "3 stars"
  tab.click("Next room")
  expect score(tab) == ["0", "2"] and tab.is_disabled("Undo")
  tab.reload()
  expect tab.is_visible("Room 2 of 18")
  tab.click("Rooms")
  expect tab.is_visible("3 of 54 stars")
  expect tab.name_of(css(".rooms button:nth-child(1) .stars")) == "3 stars"
  expect tab.name_of(css(".rooms button:nth-child(2) .stars")) == "0 stars"
}

test "a slower win earns fewer stars, and doesn't spoil a better score" {
  tab = open_game()
  choose_room(tab, 3)
  follow_hints(tab)
  tab.click("Start over")
  tab.click("1 cartwheel to the right")
  follow_hints(tab)
  expect message(tab) == ["She got the rocket!", "That took 4 runs, but it can be done in 3."]
  expect tab.name_of(css(".stars")) == "2 stars" and tab.count(css(".earned")) == 2
  expect tab.is_visible("You have 3 of 54 stars.")
}

test "the hints lead through every room at par, to the ending" {
  set_time_limit(240s)
  tab = open_game()
  for number in 1..=18 {
    expect tab.is_visible("Room {number} of 18")
    follow_hints(tab)
    expect tab.is_visible("You have {3 * number} of 54 stars.")
    expect tab.is_visible("That's every toy in the house!") == (number == 18)
    tab.press("enter")
  }

  expect tab.is_visible("Room 1 of 18")
}

test "solving the last room first isn't the ending" {
  tab = open_game()
  choose_room(tab, 18)
  follow_hints(tab)
  tab.click("Next room")
  expect tab.is_visible("Room 1 of 18")
}

test "with every room solved, the next one offered is one that has stars to win" {
  var scores = Scores {}
  for index, level in levels { scores.record(level.name, level.par + Int(index == 4)) }
  tab = open_game()
  tab.store(:local, "scores", json.encode(scores))
  tab.reload()
  tab.click("3 cartwheels to the right")
  expect tab.is_visible("You have 53 of 54 stars.")
  tab.click("Try for more stars")
  expect tab.is_visible("Room 5 of 18")
}
