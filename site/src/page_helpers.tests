import test_tabs { BrowserTab, css, open_blank_tab }
import ./grid { Cell }
import ./helpers { moves_of, step_of }
import ./levels { levels }
import ./wording { name_move, name_tool }

// Without motion, a run is over as soon as it's made.
pub fn open_game(
  has_touch: Bool = false,
  has_motion: Bool = false,
  address: Str = "/",
  browser: Str = "tab",
) -> BrowserTab {
  tab = open_blank_tab(browser: browser)
  if has_touch { tab.add_touch_screen() }
  tab.set_reduced_motion(not has_motion)
  tab.visit(address)
  tab.set_frame_rate(10)
  tab
}

pub const phone_height = 700

pub fn open_phone() -> BrowserTab {
  tab = open_game(has_touch: true)
  tab.resize(390, phone_height)
  tab
}

// A scroll is by whole pixels, so an edge may be part of one out.
pub fn is_in_sight(tab: BrowserTab, selector: Str, window_height: Int) -> Bool {
  box = tab.bounding_box(css(selector))
  box.y > -1.0 and box.y + box.height < F64(window_height) + 1.0
}

// This is for all that match, and is stricter: not even part of a pixel is below the phone's foot.
pub fn expect_on_phone(tab: BrowserTab, selectors: Str) {
  for box in tab.bounding_boxes(css(selectors)) {
    expect box.y > -1.0 and box.y + box.height <= F64(phone_height)
  }
}

// The runs so far, and then the par.
pub fn score(tab: BrowserTab) -> List<Text> { tab.texts(css(".score dd")) }

// Her square, as the picture's label gives it.
pub fn her_square(tab: BrowserTab) -> Text {
  (_, rest) = tab.name_of(css("#room")).cut_text("She's at ")
  (rest else panic("the label doesn't say where she is")).first_bytes(2)
}

pub fn message(tab: BrowserTab) -> List<Text> { tab.texts(css(".message > *")) }

pub fn choose_room(tab: BrowserTab, number: Int) {
  tab.click("Rooms")
  tab.click(css(".rooms button:nth-child({number})"))
}

// Takes runs such as "3 left, 2 right".
pub fn go(tab: BrowserTab, moves: Str) {
  for move in moves_of(moves) { tab.click(name_move(move)) }
}

pub fn follow_hints(tab: BrowserTab) {
  while tab.is_enabled("Hint") {
    tab.press("h")
    tab.press("enter")
  }
}

// Presses a key for long enough that it repeats.
pub fn hold(tab: BrowserTab, key: Str) {
  tab.key_down(key)
  for _ in 0..2 { tab.key_repeat(key) }
  tab.key_up(key)
}

// Begins a room from a start such as "7 squares wide".
pub fn make_room(tab: BrowserTab, start: Str) {
  for button in ["Rooms", "Make a room", start] { tab.click(button) }
}

pub fn copy_room(tab: BrowserTab, number: Int) {
  make_room(tab, "Copy {number}. {levels[number - 1].name}")
}

// A square's name may have a par after it, so this goes by its id.
pub fn button_on(square: Cell) -> Text { css("#square-{square.x}-{square.y}") }

// Takes steps such as "sofa_left C5, her F1, out A1".
pub fn place(tab: BrowserTab, steps: Str) {
  for step in steps.split_text(", ") {
    (tool, square) = step_of(step)
    tab.click(name_tool(tool))
    tab.click(button_on(square))
  }
}

pub fn verdict_of(tab: BrowserTab) -> Text { tab.texts(css(".verdict"))[0] }

// Where she and each piece are, as the picture's label gives it.
pub fn room_of(tab: BrowserTab) -> Text { tab.name_of(css("#room")).replace("A playroom. ", "") }

pub fn rename(tab: BrowserTab, name: Str) { tab.type(css(".naming input"), name) }

// The name of each of My rooms, with its mark if it has one.
pub fn my_rooms(tab: BrowserTab) -> List<Text> {
  tab.click("Rooms")
  texts = tab.texts(css(".my-rooms :is(.name, .draft, .try)"))
  tab.click("Close")
  texts
}

pub fn choose_my_room(tab: BrowserTab, name: Str) {
  tab.click("Rooms")
  tab.click(css(".my-rooms .name", text: name))
}

pub fn edit_my_room(tab: BrowserTab, name: Str) {
  for button in ["Rooms", "Edit {name}"] { tab.click(button) }
}

pub fn says_changed_elsewhere(tab: BrowserTab) -> Bool {
  tab.is_visible("This room was changed in another tab.")
}

pub fn delete_room(tab: BrowserTab, name: Str) {
  for button in ["Rooms", "Delete {name}", css(".confirm .danger"), "Close"] { tab.click(button) }
}

pub fn standing(tab: BrowserTab) -> Text { "{her_square(tab)} after {score(tab)[0]}" }

pub fn stars_in_all(tab: BrowserTab) -> Text {
  tab.click("Rooms")
  stars = tab.texts(css(".picker header p"))[0]
  tab.click("Close")
  stars
}
