// What the player is told has to be in the window, and not just somewhere on the page.
import test_tabs { BrowserTab, css }
import ./page_helpers {
  choose_room, copy_room, her_square, is_in_sight, open_game, open_phone, phone_height, rename,
  score,
}

with test_tabs

// Phones both ways up, a zoomed laptop, each side of the layout's break, a tablet and a desktop.
const windows: List<(Int, Int)> = [
  (300, 480), (375, 600), (568, 320), (683, 340), (736, 500), (740, 340), (768, 900), (1280, 800),
]

test "on a phone that's on its side, the reason for a refusal is in sight" {
  tab = open_game(has_touch: true)
  tab.resize(667, 340)
  for _ in 0..2 { tab.tap(css("#column-6 .count")) }
  expect is_in_sight(tab, ".banner", 340)
}

test "in any window, and however it was scrolled, a run brings the room and its warning in sight" {
  set_time_limit(120s)
  tab = open_game()
  for (width, height) in windows {
    tab.resize(width, height)
    for scroll in [-2000.0, 2000.0] {
      // The first of these is refused, and the second leaves her stuck.
      for run in ["6 cartwheels to the right", "2 cartwheels to the right"] {
        tab.focus(run)
        tab.scroll_by(css(".tip"), 0.0, scroll)
        tab.press("enter")
        expect is_in_sight(tab, ".banner", height) and is_in_sight(tab, ".stage", height)
      }

      tab.press("z")
    }
  }
}

test "in any window, skipping to the end of a run leaves its warning in sight" {
  set_time_limit(120s)
  tab = open_game(has_motion: true)
  for (width, height) in windows {
    tab.resize(width, height)
    tab.click("2 cartwheels to the right")
    tab.click("Skip")
    expect is_in_sight(tab, ".banner", height)
    tab.press("z")
  }
}

test "in any window, the reason that the shelf is refused is in sight" {
  set_time_limit(120s)
  tab = open_game()
  copy_room(tab, 6)
  for (width, height) in windows {
    tab.resize(width, height)
    for square in ["C6", "G1"] {
      tab.click(square)
      expect is_in_sight(tab, ".banner", height)
    }
  }
}

test "in any window, a win ends with the way on in sight" {
  set_time_limit(120s)
  has_motion = each(false, true)
  tab = open_game(has_motion: has_motion)
  for (width, height) in windows {
    tab.resize(width, height)
    tab.click("3 cartwheels to the right")
    if has_motion { tab.click("Skip") }
    expect is_in_sight(tab, ".victory button", height)
    tab.press("z")
  }
}

test "on a phone, the next room opens with its tip and all of its picture in sight" {
  tab = open_game(has_touch: true)
  tab.resize(375, 600)
  for button in ["3 cartwheels to the right", "3 cartwheels to the right", "Next room"] {
    tab.tap(button)
  }

  expect is_in_sight(tab, ".stage", 600) and is_in_sight(tab, ".brief", 600)
}

test "in any window, and however a room is opened, it's seen from the top" {
  set_time_limit(120s)
  tab = open_game()
  for (width, height) in windows {
    tab.resize(width, height)
    tab.click("3 cartwheels to the right")
    tab.click("Next room")
    expect is_in_sight(tab, "h1", height) and is_in_sight(tab, ".brief", height)

    // The second time, this starts the same room afresh.
    for _ in 0..2 {
      choose_room(tab, 1)
      expect is_in_sight(tab, "h1", height) and is_in_sight(tab, ".brief", height)
      tab.click("3 cartwheels to the right")
    }

    tab.press("z")
  }
}

// Taps a number once, and expects it to stay where it is, with the run's last picture in sight.
fn look_at(tab: BrowserTab, column: Int) {
  number = css("#column-{column} span")
  before = tab.bounding_box(css("#column-{column}"))
  tab.tap(number)
  expect tab.bounding_box(css("#column-{column}")) == before

  // A run that she has no room for has no pictures.
  if tab.count(css(".forecast li")) == 0 { return }
  picture = tab.bounding_box(css(".forecast li:last-child canvas"))
  expect is_in_sight(tab, ".forecast li:last-child", phone_height) and picture.width >= 140.0
  for other in tab.bounding_boxes(css(".stage, .tools, .message")) {
    expect not picture.overlaps(other)
  }
}

test "on an upright phone, a tap shows the last quarter with the room, and a second tap goes" {
  tab = open_phone()
  choose_room(tab, 18)
  expect tab.name_of(css("#column-2")) == "5 cartwheels to the left"
  look_at(tab, 2)
  expect tab.texts(css(".forecast li:last-child")) == ["Quarter 5"]
  expect is_in_sight(tab, ".stage", phone_height) and score(tab)[0] == "0"
  tab.tap(css("#column-2 span"))
  expect her_square(tab) == "C1" and score(tab)[0] == "1"
}

test "on an upright phone, each first run of each room has its last picture and words in sight" {
  set_time_limit(240s)
  tab = open_phone()
  for room in 1..=18 {
    choose_room(tab, room)
    for column in 0..tab.count(css(".landings button")) {
      look_at(tab, column)
      expect is_in_sight(tab, ".stage", phone_height) and is_in_sight(tab, ".message", phone_height)
    }

    tab.tap("Hint")
    expect is_in_sight(tab, ".hint", phone_height)
      and is_in_sight(tab, ".forecast li:last-child", phone_height)
  }
}

test "on an upright phone that's scrolled to its end, a tap doesn't move the numbers" {
  tab = open_phone()
  choose_room(tab, 18)
  for column in [2, 6, 7, 0, 2, 0] {
    look_at(tab, column)
    tab.scroll_by(css(".tools"), 0.0, 2000.0)
  }
}

test "on a touch screen 320 wide, all three buttons are in sight" {
  tab = open_game(has_touch: true)
  tab.resize(320, 568)
  buttons = tab.bounding_boxes(css(".tools button"))
  expect buttons.size == 3 and buttons.all(box => box.x >= 0.0 and box.x + box.width <= 320.0)
  expect not tab.overflows_horizontally(css("html"))
  expect not tab.overflows_horizontally(css(".tools"))
}

test "on an upright phone, a made room with a long name still has a run's last picture in sight" {
  set_time_limit(120s)
  tab = open_phone()
  copy_room(tab, 18)
  rename(tab, "Grandma's Wonderful Music Room")
  tab.tap("Play")
  look_at(tab, 2)
  expect is_in_sight(tab, ".forecast li:last-child", phone_height)
    and is_in_sight(tab, ".brief", phone_height)
}
