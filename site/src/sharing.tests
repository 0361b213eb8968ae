import test_tabs { BrowserTab, css }
import ./blueprint { Blueprint }
import ./helpers { changed, link_to, made, tangle }
import ./levels { levels }
import ./page_helpers {
  choose_room, copy_room, go, make_room, message, my_rooms, open_game, place, rename, room_of,
  score, standing, stars_in_all, verdict_of,
}

with test_tabs

const odd_name = "Zoë's #1 & <b>100%"
const two_armchairs = "armchair_right B1, armchair_left D1, drum G1, cupboard C4, toy_shelf G6"

// What follows the page's own address in the link that Share shows.
fn shared_link(tab: BrowserTab) -> Text {
  tab.click("Share")
  address = tab.value("Link")
  tab.click("Copy link")
  expect tab.copied() == address and tab.is_visible("Copied.") and address.starts_with("http")
  tab.click("Close")
  "/#{address.cut('#').1 else panic("the link has no fragment")}"
}

fn oddly_named(layout: Blueprint) -> Design { Design { name: odd_name, toy: :rocket, layout } }

test "a link opens the same room in another browser, with none of the progress, and adds it once" {
  set_time_limit(120s)
  tab = open_game()
  make_room(tab, "7 squares wide")
  place(tab, two_armchairs)
  expect verdict_of(tab) == "Par 3"
  tab.click("Rocket")
  rename(tab, odd_name)
  from_the_maker = shared_link(tab)
  tab.click("Play")
  go(tab, "1 right")
  address = shared_link(tab)
  expect address == from_the_maker

  friend = open_game(address: address, browser: "friend")
  expect friend.texts(css(".brief h2")) == [odd_name] and score(friend) == ["0", "3"]
  expect room_of(friend)
    == "She's at A1. The armchair: B1 C1 C2. The armchair: D1 E1 D2. "
      + "The drum: G1. A cupboard: C4. The toy's shelf: G6."
  go(friend, "1 right, 2 right, 1 right")
  expect message(friend)[0] == "She got the rocket!" and friend.name_of(css(".stars")) == "3 stars"
  expect shared_link(friend) == address
  friend.visit(address)
  expect my_rooms(friend) == [odd_name] and score(friend) == ["0", "3"]
  choose_room(friend, 2)
  friend.reload()
  expect friend.is_visible("Room 2 of 18") and stars_in_all(friend) == "0 of 54 stars"
}

test "a link is added unless a room has its layout, name and toy, in any order of placing" {
  set_time_limit(120s)
  tab = open_game()
  copy_room(tab, 2)
  rename(tab, odd_name)
  tab.click("Rocket")
  address = link_to(oddly_named(Blueprint.of(changed(levels[1].start, "out F4, cupboard F4"))))
  tab.visit(address)
  expect my_rooms(tab) == [odd_name] and score(tab) == ["0", "2"]
  for button in ["Edit", "Duck"] { tab.click(button) }
  tab.visit(address)
  expect my_rooms(tab) == [odd_name, odd_name]
  tab.reload()
  expect tab.texts(css(".brief h2")) == [odd_name]
}

test "a bad link is refused with its reason, adds nothing, and leaves the page as it was" {
  set_time_limit(120s)
  tab = open_game()
  go(tab, "3 right")
  tab.click("Next room")
  go(tab, "1 left")
  good = link_to(oddly_named(Blueprint.of(made(7, two_armchairs))))
  room_one = Blueprint.of(levels[0].start)
  draft = oddly_named(Blueprint.of(changed(levels[0].start, "out C1")))
  tangled = oddly_named(Blueprint.of(made(9, tangle)))
  in_the_air = oddly_named(Blueprint { ..room_one, pieces: room_one.pieces + [(:cushion, 6, 4)] })
  too_wide = oddly_named(Blueprint { ..room_one, size: 1000 })
  for (address, why) in [
    (good[..good.size - 1], "It's been cut short."),
    (good[..good.size / 2], "It's been cut short."),
    (good.replace("room=e", "room=%ff"), "It can't be read."),
    (link_to(draft), "Its room is only a draft: The toy can't be reached."),
    (link_to(tangled), "Its room is only a draft: Too tangled to check."),
    (link_to(in_the_air), "Something in its room is in mid-air."),
    (link_to(too_wide), "Its room isn't 6 to 9 squares wide."),
  ] {
    other = open_game(address: address)
    expect other.is_visible("That link can't be opened. {why}")
    expect other.is_visible("Room 2 of 18") and standing(other) == "B1 after 1"
    expect other.address() == "/"
    other.close()
  }

  tab.reload()
  expect stars_in_all(tab) == "3 of 54 stars" and my_rooms(tab).is_empty()
  expect tab.count(css(".toast")) == 0
}

test "a bad link that's pasted over the maker's address leaves the maker and its Undo alone" {
  set_time_limit(120s)
  tab = open_game()
  copy_room(tab, 1)
  place(tab, "out C1")
  empty = Blueprint.empty(6)
  for (layout, why) in [
    (empty, "Its room has no toy's shelf."),
    (
      Blueprint { ..empty, pieces: [(:toy_shelf, 0, 2), (:toy_shelf, 3, 3)] },
      "Its room has more than one toy's shelf.",
    ),
    (
      Blueprint { ..empty, pieces: [(:toy_shelf, 0, 2), (:drum, 0, 0)] },
      "Something in its room overlaps, or sticks out.",
    ),
  ] {
    tab.visit(link_to(oddly_named(layout)))
    expect tab.is_visible("That link can't be opened. {why}")
    expect verdict_of(tab) == "The toy can't be reached"
  }

  tab.click("Undo")
  expect room_of(tab).contains("The sofa") and verdict_of(tab) == "Par 1"
  expect my_rooms(tab) == ["My room"]
}
