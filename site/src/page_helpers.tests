import test_tabs { BrowserTab, css, open_blank_tab }
import ./helpers { moves_of }
import ./wording { name_move }

// Without motion, a run is over as soon as it's made.
pub fn open_game(has_touch: Bool = false, has_motion: Bool = false) -> BrowserTab {
  tab = open_blank_tab()
  if has_touch { tab.add_touch_screen() }
  tab.set_reduced_motion(not has_motion)
  tab.visit("/")
  tab.set_frame_rate(10)
  tab
}

// The runs so far, and then the par.
pub fn score(tab: BrowserTab) -> List<Text> { tab.texts(css(".score dd")) }

// Her square, as the picture's label gives it.
pub fn her_square(tab: BrowserTab) -> Text {
  (_, rest) = tab.name_of(css("#room")).cut_text("She's at ")
  (rest else panic("the label doesn't say where she is")).first_bytes(2)
}

pub fn message(tab: BrowserTab) -> List<Text> { tab.texts(css(".message > *")) }

pub fn choose_room(tab: BrowserTab, number: Int) {
  tab.click("Rooms")
  tab.click(css(".rooms button:nth-child({number})"))
}

// Takes runs such as "3 left, 2 right".
pub fn go(tab: BrowserTab, moves: Str) {
  for move in moves_of(moves) { tab.click(name_move(move)) }
}

pub fn follow_hints(tab: BrowserTab) {
  while tab.is_enabled("Hint") {
    tab.press("h")
    tab.press("enter")
  }
}

// Presses a key for long enough that it repeats.
pub fn hold(tab: BrowserTab, key: Str) {
  tab.key_down(key)
  for _ in 0..2 { tab.key_repeat(key) }
  tab.key_up(key)
}
