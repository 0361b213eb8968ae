import test_tabs { css, wait }
import ./page_helpers { choose_room, her_square, hold, message, open_game, score }

with test_tabs

test "Undo takes back a run, and Start over takes back all of them until it's undone too" {
  tab = open_game()
  tidy = tab.name_of(css("#room"))
  expect tab.is_disabled("Undo") and tab.is_disabled("Start over")
  tab.click("1 cartwheel to the right")
  after_one = tab.name_of(css("#room"))
  tab.click("1 cartwheel to the right")
  tab.click("Start over")
  expect tab.name_of(css("#room")) == tidy and score(tab)[0] == "0"
  tab.click("Undo")
  expect her_square(tab) == "C1" and score(tab)[0] == "2"
  tab.click("Undo")
  expect tab.name_of(css("#room")) == after_one and score(tab)[0] == "1"
}

test "a refused run leaves nothing to undo" {
  tab = open_game()
  tab.click("6 cartwheels to the right")
  expect tab.is_disabled("Undo")
}

test "undoing or starting over in mid-spin ends the spin for good" {
  tab = open_game(has_motion: true)
  tab.click("3 cartwheels to the right")
  wait(2500ms)
  tab.press(each("z", "r"))
  wait(1s)
  expect her_square(tab) == "A1" and message(tab)[0] == "How many cartwheels?"
}

test "the arrow keys aim, stopping at the walls, and Enter or Space goes" {
  tab = open_game()
  tab.press("left")
  for _ in 0..9 { tab.press("right") }
  expect message(tab)[0] == "6 cartwheels to the right"
  for _ in 0..4 { tab.press("left") }
  tab.press(each("enter", "space"))
  expect her_square(tab) == "C1" and score(tab)[0] == "1"
}

test "Enter takes the run that's shown, when the pointer has moved on from the focus" {
  tab = open_game()
  tab.press("right")
  tab.hover("2 cartwheels to the right")
  tab.press("enter")
  expect her_square(tab) == "C1"
}

test "a click that comes from neither a pointer nor a key takes the run that it names" {
  tab = open_game()
  tab.press("right")
  tab.fire_event("2 cartwheels to the right", "click")
  expect her_square(tab) == "C1"
}

test "after an Undo, Enter or Space takes the run that still has the focus" {
  tab = open_game()
  for key in ["right", "enter", "z"] { tab.press(key) }
  expect tab.is_focused("1 cartwheel to the right")
  tab.press(each("enter", "space"))
  expect her_square(tab) == "B1"
}

test "a key that's held down for the winning run doesn't press Next room too" {
  tab = open_game()
  tab.press("h")
  hold(tab, each("enter", "space"))
  expect message(tab)[0] == "She got the teddy!" and tab.is_focused("Next room")
}

test "a hint aims at the best run, and leaves the player to take it" {
  tab = open_game()
  tab.click("Hint")
  expect message(tab) == [
    "3 cartwheels to the right",
    "The room turns 3 quarters anticlockwise.",
    "Hint: this way, the toy is 1 run away.",
  ]
  expect score(tab)[0] == "0"
}

test "the page says so when the toy is out of reach for good" {
  tab = open_game()
  warning = "She can't reach the teddy from here. Undo, or start over."
  tab.click("2 cartwheels to the right")
  expect tab.is_visible(warning) and tab.is_disabled("Hint")
  tab.click("Undo")
  expect not tab.is_visible(warning) and tab.is_enabled("Hint")
}

test "a hint counts the runs from where she is now" {
  tab = open_game()
  choose_room(tab, 3)
  for away in ["3 runs", "2 runs", "1 run"] {
    tab.press("h")
    expect message(tab)[2] == "Hint: this way, the toy is {away} away."
    tab.press("enter")
  }

  expect message(tab)[0] == "She got the rocket!" and tab.count(css(".banner")) == 0
}

test "she isn't said to be stuck until the run has played out" {
  tab = open_game(has_motion: true)
  tab.click("2 cartwheels to the right")
  expect tab.count(css(".banner")) == 0
  tab.click("Skip")
  expect tab.texts(css(".banner")) == ["She can't reach the teddy from here. Undo, or start over."]
}

test "sound stays off once it's turned off" {
  tab = open_game()
  expect tab.attribute("Sound", "aria-pressed") == "true"
  tab.click("Sound")
  tab.reload()
  expect tab.attribute("Sound", "aria-pressed") == "false"
}

test "no key takes a run while one plays out, or after the win" {
  tab = open_game(has_motion: true)
  for button in each<List<Text>>(
    ["1 cartwheel to the right"],
    ["3 cartwheels to the right", "Skip"],
  ) {
    tab.click(button)
  }

  before = tab.name_of(css("#room"))
  tab.focus(css("#column-2"))
  for key in ["enter", "right", "enter", "h", "space"] { tab.press(key) }
  expect tab.name_of(css("#room")) == before and score(tab)[0] == "1"
}

test "undoing a win lets her go on, and keeps its stars" {
  tab = open_game()
  tab.click("3 cartwheels to the right")
  tab.click("Undo")
  tab.click("1 cartwheel to the right")
  expect her_square(tab) == "B1" and score(tab)[0] == "1"
  tab.click("Rooms")
  expect tab.is_visible("3 of 54 stars")
}

test "at a dead end the panel says how many runs to undo, and runs can still be taken" {
  tab = open_game()
  one_run: List<Text> = ["She's stuck", "1 run must be undone to bring the teddy back in reach."]
  tab.click("2 cartwheels to the right")
  expect message(tab) == one_run
  tab.hover("1 cartwheel to the right")
  expect message(tab)[0] == "1 cartwheel to the right"
  tab.hover("She's here")
  expect message(tab) == one_run
  tab.click("1 cartwheel to the right")
  expect message(tab) == ["She's stuck", "2 runs must be undone to bring the teddy back in reach."]
  tab.click("Undo")
  expect message(tab) == one_run
  tab.click("Undo")
  expect message(tab)[0] == "How many cartwheels?"
}
