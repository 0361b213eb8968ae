// Which square the maker's keys act on.
import test_tabs { css }
import ./page_helpers { copy_room, open_game, place, room_of, verdict_of }

with test_tabs

test "a key takes out the piece that's pointed at, and not the one on the square last clicked" {
  set_time_limit(120s)
  tab = open_game()
  copy_room(tab, 1)
  place(tab, "out D2")
  others = "She's at A1. The toy's shelf: E4. The sofa: C1 D1 E1 C2. A pile of books: D2."
  for key in ["delete", "backspace", "enter", "space"] {
    expect room_of(tab) == "{others} A cushion: B1."
    tab.focus("D2")
    tab.hover("B1")
    tab.press(key)
    expect room_of(tab) == others
    tab.press("z")
  }
}

test "a key places a piece where it's shown, but pointing leaves the name's field its keys" {
  set_time_limit(120s)
  tab = open_game()
  copy_room(tab, 1)
  before = room_of(tab)
  place(tab, "drum G5")
  tab.hover("F5")
  tab.press("enter")
  with_drums = "{before} The drum: G1. The drum: F1."
  expect room_of(tab) == with_drums and verdict_of(tab) == "Par 1"
  field = css(".naming input")
  tab.click(field)
  tab.hover("B1")
  for key in ["ctrl+a", "a", "space", "b", "backspace", "c"] { tab.press(key) }
  expect tab.value(field) == "a c" and room_of(tab) == with_drums
}
