import test_tabs { BrowserTab, css, open_blank_tab }

pub fn open_game(has_touch: Bool = false) -> BrowserTab {
  tab = open_blank_tab()
  if has_touch { tab.add_touch_screen() }
  tab.visit("/")
  tab.set_frame_rate(10)
  tab
}

// The runs so far, and then the par.
pub fn score(tab: BrowserTab) -> List<Text> { tab.texts(css(".score dd")) }

pub fn message(tab: BrowserTab) -> List<Text> { tab.texts(css(".message > *")) }
