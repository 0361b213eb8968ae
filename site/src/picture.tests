// Reads the canvases back, a square at a time, and compares them with pictures worked out by hand.
import test_tabs { BrowserTab, TestColor, css, wait }
import ./page_helpers { choose_room, copy_room, go, make_room, open_game, place, standing }

with test_tabs

// These rooms are seven squares wide. A square's middle has whole numbers, from the bottom left.
fn color_in(tab: BrowserTab, canvas: Str, x: F64, y: F64) -> TestColor {
  width = tab.bounding_box(canvas).width
  square = width * 0.88 / 7.0
  tab.color_at(canvas, width / 2.0 + (x - 3.0) * square, width / 2.0 - (y - 3.0) * square)
}

fn is_leotard(color: TestColor) -> Bool {
  (color.r - 232).abs() < 12 and color.g < 80 and (color.b - 109).abs() < 15
}

fn is_pale(color: TestColor) -> Bool { [color.r, color.g, color.b].all(part => part > 160) }

// Wallpaper is pale, and shows as a dot. Her leotard shows as `@`, and anything else as `#`.
// Each square is read off its middle, to miss pale details such as the pages of a book.
fn read_back(tab: BrowserTab, canvas: Str) -> Text {
  wait(200ms)
  var picture = ""
  for y in reverse 0..7 {
    for x in 0..7 {
      color = color_in(tab, canvas, F64(x) + 0.13, F64(y) - 0.25)
      picture.add(if is_leotard(color) { "@" } else if is_pale(color) { "." } else { "#" })
    }

    if y > 0 { picture.add(" ") }
  }

  picture
}

fn quarter(number: Int) -> Text { css(".forecast li:nth-child({number}) canvas") }

fn is_alarm(color: TestColor) -> Bool { color.r > 200 and color.g < 60 and color.b < 70 }

const at_the_start = "....... ....... ....... ....#.. ...#... ..##... @####.."
const after_one_right = "....... ....... ...#... ......# .....## .....## .@..#.#"

test "the room is drawn as it starts, and then as the forecast promised" {
  set_time_limit(120s)
  tab = open_game()
  expect read_back(tab, css("#room")) == at_the_start
  tab.hover("1 cartwheel to the right")
  expect read_back(tab, quarter(1)) == after_one_right
  tab.click("1 cartwheel to the right")
  expect read_back(tab, css("#room")) == after_one_right
}

test "the forecast has a picture of each quarter, and follows the pointer" {
  set_time_limit(120s)
  tab = open_game()
  tab.hover("3 cartwheels to the right")
  tab.hover("2 cartwheels to the right")
  expect tab.texts(css(".forecast li")) == ["Quarter 1", "Quarter 2"]
  expect read_back(tab, quarter(1)) == "....... ....... ...#... ......# .....## .....## ..@.#.#"
  expect read_back(tab, quarter(2)) == "....... ....... ....... ..#.... ....... ...#### ..@.###"
}

test "the piece that would hit her is outlined, in the room and as it falls" {
  tab = open_game()
  tab.hover("5 cartwheels to the right")
  wait(200ms)
  expect tab.is_visible("The sofa would fall on her in quarter 2.")
  expect is_alarm(color_in(tab, css("#room"), 4.0, 0.5))
  expect is_alarm(color_in(tab, quarter(2), 5.0, 0.5))
  tab.hover("1 cartwheel to the right")
  wait(200ms)
  expect not is_alarm(color_in(tab, css("#room"), 4.0, 0.5))
}

test "each button is under the column that she'd land in" {
  tab = open_game()
  (room, button) = (tab.bounding_box(css("#room")), tab.bounding_box("6 cartwheels to the right"))
  expect (button.x + button.width).is_near(room.x + room.width * 0.94, 1.0)
  tab.hover("2 cartwheels to the right")
  wait(200ms)
  expect color_in(tab, css("#room"), 2.38, 2.0) == TestColor { r: 255, g: 255, b: 255, a: 255 }
}

test "a sofa that faces the other way is drawn that way round" {
  tab = open_game()
  choose_room(tab, 3)
  expect read_back(tab, css("#room")) == "....... ....... ..#.... ....... ....#.. ...##.. @######"
}

const floorboards = TestColor { r: 185, g: 116, b: 63, a: 255 }

test "going right swings the floor up through the bottom right, to be the right wall" {
  tab = open_game(has_motion: true)
  tab.click("1 cartwheel to the right")
  wait(200ms)
  expect color_in(tab, css("#room"), 3.3, -0.62) == floorboards

  // A corner of the canvas is bare only while the room is tilted, so this steps a frame at a time.
  for _ in 0..30 {
    if color_in(tab, css("#room"), 6.0, 6.0).a == 0 { break }
    wait(100ms)
  }

  expect color_in(tab, css("#room"), 6.0, 6.0).a == 0
  expect List.filled_by(25, i => F64(i) / 10.0).any(out => {
    color_in(tab, css("#room"), 4.3 + out, 2.0 - out) == floorboards
  })

  wait(2s)
  expect color_in(tab, css("#room"), 6.62, 3.3) == floorboards
}

test "a refused run's last picture has the furniture in the air, just over her head" {
  tab = open_game()
  tab.hover("5 cartwheels to the right")
  expect read_back(tab, quarter(2)) == "....... ....... ....... ..#.... ...#### ....##. .....@#"
}

test "she isn't left on the dark page when the room swings away from her square" {
  tab = open_game(has_motion: true)
  tab.click("1 cartwheel to the right")
  wait(600ms)
  var at_b1 = List<TestColor>()
  while tab.is_visible("Skip") {
    at_b1.push(color_in(tab, css("#room"), 1.13, -0.25))
    wait(100ms)
  }

  expect at_b1.any(color => color.a == 0) and is_leotard(at_b1[at_b1.size - 1])
}

test "the maker shows a piece where it would go, then falling, and then where it has landed" {
  set_time_limit(120s)
  tab = open_game(has_motion: true)
  make_room(tab, "7 squares wide")
  tab.click("Drum")
  tab.hover("F7")
  expect read_back(tab, css("#room")) == ".....#. ....... ....... ....... ....... ....... @......"
  tab.click("F7")
  wait(200ms)
  expect not is_pale(color_in(tab, css("#room"), 5.0, 5.6))
  expect is_pale(color_in(tab, css("#room"), 5.0, 0.0))
  place(tab, "sofa_right B5")
  wait(1s)
  expect read_back(tab, css("#room")) == "....... ....... ....... ....... ....... ...#... @###.#."
  tab.hover("F1")
  wait(200ms)
  expect is_alarm(color_in(tab, css("#room"), 5.0, 0.5))
}

// In rooms 1 and 3, G3 has nothing in front of its wallpaper.
fn wallpaper(tab: BrowserTab) -> TestColor {
  wait(200ms)
  color_in(tab, css("#room"), 6.3, 2.3)
}

test "the wallpaper goes with the toy, and Ctrl+Z undoes in the maker and in play" {
  set_time_limit(120s)
  tab = open_game()
  room_one = wallpaper(tab)
  choose_room(tab, 3)
  room_three = wallpaper(tab)
  expect room_one != room_three
  copy_room(tab, 1)
  expect wallpaper(tab) == room_one
  tab.click("Rocket")
  expect wallpaper(tab) == room_three
  tab.press("ctrl+z")
  expect wallpaper(tab) == room_one and tab.is_disabled("Undo")
  tab.click("Play")
  go(tab, "1 right")
  expect standing(tab) == "B1 after 1"
  tab.press("ctrl+z")
  expect standing(tab) == "A1 after 0"
}

fn middle_of_choice(tab: BrowserTab, label: Str) -> TestColor {
  wait(200ms)
  canvas = css("[aria-label=\"{label}\"] + canvas")
  width = tab.bounding_box(canvas).width
  tab.color_at(canvas, width / 2.0, width / 2.0)
}

test "each toy has its own picture in the maker's panel, and the shelf's follows the chosen one" {
  set_time_limit(120s)
  tab = open_game()
  copy_room(tab, 1)
  expect middle_of_choice(tab, "Teddy") != middle_of_choice(tab, "Duck")
  with_teddy = middle_of_choice(tab, "Toy's shelf")
  tab.click("Duck")
  expect middle_of_choice(tab, "Toy's shelf") != with_teddy
  tab.click("Undo")
  expect middle_of_choice(tab, "Toy's shelf") == with_teddy
}
