import test_tabs { BrowserTab, css }
import ./page_helpers { follow_hints, go, open_game }

with test_tabs

fn stars_in_all(tab: BrowserTab) -> Text {
  tab.click("Rooms")
  stars = tab.texts(css(".picker header p"))[0]
  tab.click("Close")
  stars
}

// These are the texts that the page saved before it kept tries.
fn open_earlier_save(scores: Str, room: Str) -> BrowserTab {
  tab = open_game()
  tab.store(:local, "scores", scores)
  tab.store(:local, "room", room)
  tab.reload()
  tab
}

test "the stars and the room that an earlier version saved carry over, and can be bettered" {
  scores = `{"fewest_runs":{"Three Little Steps":1,"Wrong Way First":4}}`
  tab = open_earlier_save(scores, `"Wrong Way First"`)
  expect tab.is_visible("Room 2 of 18") and stars_in_all(tab) == "5 of 54 stars"
  go(tab, "1 left, 2 right")
  tab.reload()
  expect stars_in_all(tab) == "6 of 54 stars"
}

test "a slower win doesn't spoil a score that an earlier version saved" {
  tab = open_earlier_save(`{"fewest_runs":{"Over the Sofa":3}}`, `"Over the Sofa"`)
  go(tab, "1 right")
  follow_hints(tab)
  expect tab.name_of(css(".stars")) == "2 stars"
  tab.reload()
  expect stars_in_all(tab) == "3 of 54 stars"
}
