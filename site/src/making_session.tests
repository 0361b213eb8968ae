// Edits two rooms at random from two tabs, beside a plain record of what each maker should show.
import random
import test_tabs { BrowserTab, css, wait }
import ./helpers { draw_step }
import ./page_helpers {
  copy_room, open_game, place, rename, room_of, says_changed_elsewhere, verdict_of,
}

with test_tabs

// A copy of room 2, in which nothing rests on the cupboard or the shelf.
data Copy2 {
  name: Text = "My room",
  toy: Text = "Duck",
  has_cupboard: Bool = true,
  has_shelf: Bool = true,
}

data Maker {
  room: Int,
  earlier: List<Copy2> = [],
  before_typing: Copy2? = none,
  is_name_blank: Bool = false,
  is_told: Bool = false,
}

// Each room has one state, which every maker that has it open must show.
data Session { rooms: List<Copy2>, makers: List<Maker?>, times_told: Int = 0 }

table Step     | weight: Int {
  cupboard     | 3
  shelf        | 2
  toy          | 2
  type_name    | 3
  blank_name   | 2
  refused      | 1
  undo         | 4
  edit         | 2
  tile         | 2
  look_at_list | 1
  play         | 1
  reload       | 1
}

fn Session.change(edit self, who: Int, room: Int, next: Copy2) {
  if next == @rooms[room] { return }
  @rooms[room] = next
  for other in 0..@makers.size {
    if edit @makers[other] is some(maker) and maker.room == room {
      if other == who { maker.is_told = false } else { maker = Maker { room, is_told: true } }
      if other != who { @times_told += 1 }
    }
  }
}

fn click_in_list(tab: BrowserTab, room: Int, button: Str) {
  tab.click("Rooms")
  tab.click(css(".my-rooms li:nth-child({room + 1}) {button}"))
}

fn open_by_edit(tab: BrowserTab, room: Int) { click_in_list(tab, room, "[aria-label^=Edit]") }

fn Session.do(edit self, who: Int, tab: BrowserTab, step: Step, choice: Int) {
  var maker = copy @makers[who] else {
    // Mostly, both tabs have the same room.
    room = @makers[1 - who]?.room else choice % 2
    open_by_edit(tab, room)
    @makers[who] = Maker { room }
    return
  }

  now = copy @rooms[maker.room]
  var next = copy now
  if step is not (:type_name | :blank_name) and maker.before_typing.take() is some(before) {
    if before != now { maker.earlier.push(before) }
    tab.press("tab")
  }

  match step {
    :cupboard => {
      place(tab, if now.has_cupboard { "out F4" } else { "cupboard F4" })
      next.has_cupboard = not now.has_cupboard
    }
    :shelf => {
      place(tab, if now.has_shelf { "out D5" } else { "toy_shelf D5" })
      next.has_shelf = not now.has_shelf
    }
    :toy => {
      next.toy = ["Duck", "Rocket", "Boat"][choice % 3]
      tab.click(next.toy)
    }
    :type_name | :blank_name => {
      before = copy maker.before_typing else now
      maker.is_name_blank = step == :blank_name
      next.name = if maker.is_name_blank { before.name } else { "No. {choice}" }
      rename(tab, if maker.is_name_blank { "" } else { next.name })
      maker.before_typing = before
    }
    :refused => place(tab, "drum C1")
    :undo => if maker.earlier.pop() is some(before) {
      tab.click("Undo")
      next = before
      maker.is_name_blank = false
    }
    :edit | :tile => {
      room = if choice % 3 == 0 { 1 - maker.room } else { maker.room }
      if step == :edit { open_by_edit(tab, room) } else { click_in_list(tab, room, ".plain") }

      // Only playing a room, or opening another, ends what can be undone.
      if step == :tile and @rooms[room].has_shelf {
        @makers[who] = none
      } else {
        @makers[who] = if room == maker.room { maker } else { Maker { room } }
      }

      return
    }
    :look_at_list => for button in ["Rooms", "Make a room", "Close"] { tab.click(button) }
    :play | :reload => {
      if step == :play and now.has_shelf { tab.click("Play") } else { tab.reload() }
      @makers[who] = none
      return
    }
  }

  if step is :cupboard | :shelf | :toy and next != now { maker.earlier.push(now) }
  @makers[who] = maker
  @change(who, maker.room, next)
}

fn Session.check(self, who: Int, tab: BrowserTab) {
  expect tab.count(css(".picker")) == 0
  expect tab.is_visible(css(".verdict")) == (@makers[who] is not none)
  expect says_changed_elsewhere(tab) == (@makers[who]?.is_told else false)
  maker = @makers[who] else return
  room = @rooms[maker.room]
  expect tab.value(css(".naming input")) == (if maker.is_name_blank { "" } else { room.name })
  expect tab.is_checked(room.toy)
  expect room_of(tab).contains("F4") == room.has_cupboard
  par = if room.has_cupboard { 2 } else { 3 }
  expect verdict_of(tab) == (if room.has_shelf { "Par {par}" } else { "Add the toy's shelf" })
  has_typed = maker.before_typing is some(before) and before != room
  expect tab.is_enabled("Undo") == (has_typed or not maker.earlier.is_empty())
}

test "every maker shows its room as it was last changed, and can undo just its own changes since" {
  set_time_limit(600s)
  tabs = [open_game(), open_game()]
  for _ in 0..2 {
    copy_room(tabs[0], 2)
    wait(100ms)  // The list has them in order of age.
  }

  var session = Session { rooms: [Copy2 {}, Copy2 {}], makers: [Maker { room: 1 }, none] }
  var rng = random.new(1), who = 0
  for _ in 0..150 {
    if rng.below(3) == 0 { who = 1 - who }
    session.do(who, tabs[who], draw_step(edit rng, Step.all, step => step.weight), rng.below(1000))
    for index, tab in tabs { session.check(index, tab) }
  }

  expect session.times_told >= 20
}
