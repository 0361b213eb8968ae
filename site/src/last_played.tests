// Which room a reload opens, when several tabs have been used.
import random
import test_tabs { BrowserTab, css }
import ./blueprint { Blueprint }
import ./design { Design }
import ./helpers { draw_step, link_to }
import ./levels { levels }
import ./page_helpers {
  choose_my_room, choose_room, copy_room, delete_room, edit_my_room, go, open_game, rename,
  standing,
}

with test_tabs

fn room_called(name: Str) -> Design {
  Design { name, toy: :boat, layout: Blueprint.of(levels[1].start) }
}

fn room_in_play(tab: BrowserTab) -> Text? { tab.texts(css(".brief h2")).first() }

test "a run, or choosing the room that's open, makes it the one that a reload opens" {
  set_time_limit(120s)
  first = open_game()
  choose_room(first, 9)
  open_game(address: link_to(room_called("Gift"))).close()
  go(first, "1 right, 2 right")
  first.reload()
  expect room_in_play(first) == "Moving Day" and standing(first) == "D1 after 2"
  choose_room(open_game(), 2)
  choose_room(first, 9)
  first.reload()
  expect room_in_play(first) == "Moving Day" and standing(first) == "D1 after 2"
}

test "an Undo in a made room makes it the one that a reload opens" {
  set_time_limit(120s)
  first = open_game()
  copy_room(first, 2)
  first.click("Play")
  go(first, "1 left")
  choose_room(open_game(), 9)
  first.click("Undo")
  first.reload()
  expect room_in_play(first) == "My room" and standing(first) == "C1 after 0"
}

test "a run counts even in a tab that was frozen while another played" {
  set_time_limit(120s)
  tab = open_game()
  choose_room(tab, 9)
  tab.store(:local, "room", `"Wrong Way First"`, is_heard: false)
  tab.store(:local, "made-room", `"gone"`, is_heard: false)
  go(tab, "1 right")
  tab.reload()
  expect room_in_play(tab) == "Moving Day"
}

test "deleting a room from the maker changes the last played only if a room then comes into play" {
  set_time_limit(120s)
  first = open_game(address: link_to(room_called("Gift")))
  copy_room(first, 1)
  second = open_game()
  choose_room(second, 9)
  delete_room(first, "Gift")
  second.reload()
  expect room_in_play(first) is none and room_in_play(second) == "Moving Day"
  choose_room(first, 2)
  edit_my_room(first, "My room")
  choose_room(second, 9)
  delete_room(first, "My room")
  second.reload()
  expect room_in_play(first) == "Wrong Way First" and room_in_play(second) == "Wrong Way First"
}

// Rooms go by their names, and no two are given the same one.
data Session {
  last: Text = levels[0].name,
  last_of_the_18: Text = levels[0].name,
  mine: List<Text> = [],
  rooms_made: Int = 0,
}

table Step     | weight: Int {
  choose       | 1
  choose_again | 2
  choose_mine  | 2
  open_link    | 1
  run          | 5
  undo         | 2
  start_over   | 2
  go_on        | 3
  look         | 1
  make         | 1
  delete       | 1
}

fn Session.new_name(edit self) -> Text {
  @rooms_made += 1
  @mine.push("Made {@rooms_made}")
  "Made {@rooms_made}"
}

fn click_if_offered(tab: BrowserTab, button: Str) -> Bool {
  is_offered = tab.is_visible(button) and tab.is_enabled(button)
  if is_offered { tab.click(button) }
  is_offered
}

// Returns whether the step plays the room that the tab has afterward.
fn Session.do(edit self, tab: BrowserTab, step: Step, choice: Int) -> Bool {
  before = room_in_play(tab)
  match step {
    :choose => choose_room(tab, 1 + choice % 3)
    :choose_again => {
      tab.click("Rooms")
      if click_if_offered(tab, css(".picker .current")) { return true }
      tab.click("Close")
      return false
    }
    :choose_mine => {
      if @mine.is_empty() { return false }
      choose_my_room(tab, @mine[choice % @mine.size])
    }
    :open_link => tab.visit(link_to(room_called(@new_name())))
    :run => {
      if not click_if_offered(tab, "Hint") { return false }
      tab.press("enter")
    }
    :undo => return click_if_offered(tab, "Undo") and before is not none
    :start_over => return click_if_offered(tab, "Start over")
    :go_on => return click_if_offered(tab, "Next room") or click_if_offered(tab, "Play")
    :look => {
      _ = click_if_offered(tab, "Hint")
      for button in ["Rooms", "Close"] { tab.click(button) }
      return false
    }
    :make => {
      copy_room(tab, 2)
      rename(tab, @new_name())

      // So its name is past undoing.
      for button in ["Play", "Edit"] { tab.click(button) }
      @last = @mine[@mine.size - 1]
      return false
    }
    :delete => {
      if @mine.is_empty() { return false }
      delete_room(tab, @mine.remove(choice % @mine.size))
      return room_in_play(tab) != before
    }
  }

  true
}

test "after any step in either tab, a reload opens the room last played" {
  set_time_limit(600s)
  (tabs, reloaded) = ([open_game(), open_game()], open_game())
  var session = Session {}, rng = random.new(1)
  for turn in 0..80 {
    tab = tabs[turn % 2]
    if session.do(tab, draw_step(edit rng, Step.all, step => step.weight), rng.below(1000)) {
      session.last = room_in_play(tab) else panic("no room is in play")
      if levels.any(level => level.name == session.last) { session.last_of_the_18 = session.last }
    }

    if not session.mine.has(session.last) { session.last = session.last_of_the_18 }
    reloaded.reload()
    expect room_in_play(reloaded) == session.last
  }
}
