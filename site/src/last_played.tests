// Which room a reload opens, when several tabs have been used.
import test_tabs { BrowserTab, css }
import ./blueprint { Blueprint }
import ./design { Design }
import ./levels { levels }
import ./link
import ./page_helpers { choose_room, copy_room, go, open_game, standing }

with test_tabs

fn link_to(name: Str) -> Text {
  "/#{link.fragment_for(Design { name, toy: :boat, layout: Blueprint.of(levels[1].start) })}"
}

fn room_in_play(tab: BrowserTab) -> Text? { tab.texts(css(".brief h2")).first() }

test "a run, or choosing the room that's open, makes it the one that a reload opens" {
  set_time_limit(120s)
  first = open_game()
  choose_room(first, 9)
  open_game(address: link_to("Gift")).close()
  go(first, "1 right, 2 right")
  first.reload()
  expect room_in_play(first) == "Moving Day" and standing(first) == "D1 after 2"
  choose_room(open_game(), 2)
  choose_room(first, 9)
  first.reload()
  expect room_in_play(first) == "Moving Day" and standing(first) == "D1 after 2"
}

test "an Undo in a made room makes it the one that a reload opens" {
  set_time_limit(120s)
  first = open_game()
  copy_room(first, 2)
  first.click("Play")
  go(first, "1 left")
  choose_room(open_game(), 9)
  first.click("Undo")
  first.reload()
  expect room_in_play(first) == "My room" and standing(first) == "C1 after 0"
}
