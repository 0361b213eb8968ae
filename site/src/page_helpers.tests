import test_tabs { BrowserTab, css, open_blank_tab }

// Without motion, a run is over as soon as it's made.
pub fn open_game(has_touch: Bool = false, has_motion: Bool = false) -> BrowserTab {
  tab = open_blank_tab()
  if has_touch { tab.add_touch_screen() }
  tab.set_reduced_motion(not has_motion)
  tab.visit("/")
  tab.set_frame_rate(10)
  tab
}

// The runs so far, and then the par.
pub fn score(tab: BrowserTab) -> List<Text> { tab.texts(css(".score dd")) }

pub fn message(tab: BrowserTab) -> List<Text> { tab.texts(css(".message > *")) }
