// What the player is told has to be in the window, and not just somewhere on the page.
import test_tabs { BrowserTab, css }
import ./page_helpers { open_game }

with test_tabs

// A scroll is by whole pixels, so an edge may be part of one out.
fn is_in_sight(tab: BrowserTab, selector: Str, window_height: Int) -> Bool {
  box = tab.bounding_box(css(selector))
  box.y > -1.0 and box.y + box.height < F64(window_height) + 1.0
}

test "on a phone that's on its side, the reason for a refusal is in sight" {
  tab = open_game(has_touch: true)
  tab.resize(667, 340)
  for _ in 0..2 { tab.tap(css("#column-6 .count")) }
  expect is_in_sight(tab, ".banner", 340)
}
