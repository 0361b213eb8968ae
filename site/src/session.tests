// Plays long sessions at random, by key and by pointer, beside a plain record of how each should
// stand.
import json
import random
import test_tabs { BrowserTab, css }
import ./helpers { draw_step, picture_of, scene_of }
import ./levels { levels }
import ./model { Model }
import ./page_helpers { choose_room, hold, open_game, score }
import ./scores { Scores }
import ./wording { describe_scene }

with test_tabs

data Try { model: Model, runs: Int = 0, has_toy: Bool = false }

data Session {
  has_motion: Bool,
  room: Int = 0,
  now: Try = fresh_try(0),
  earlier: List<Try> = [],
  is_playing_out: Bool = false,
  best: Map<Text, Int> = Map(),
  // For each room that was left unwon, how it stood at the start and after each run.
  kept: Map<Int, List<Try>> = Map(),
}

fn fresh_try(room: Int) -> Try { Try { model: Model.read(picture_of(levels[room].start)) } }

fn Session.open(edit self, room: Int) {
  if not @now.has_toy {
    @kept[@room] = @earlier[@earlier.size - @now.runs..] + [@now]
  }

  @room = room
  @earlier = @kept.swap_remove(room) else []
  @now = @earlier.pop() else fresh_try(room)
  @is_playing_out = false
}

fn Session.run_to(edit self, column: Int) {
  var model = copy @now.model
  if @is_playing_out or @now.has_toy or column == model.column { return }
  outcome = model.play(column > model.column, (column - model.column).abs())
  if not outcome.is_accepted() { return }

  @earlier.push(@now)
  @now = Try { model, runs: @now.runs + 1, has_toy: outcome == :gets_toy }
  @is_playing_out = @has_motion
  name = levels[@room].name
  if @now.has_toy { @best[name] = min(@now.runs, @best.get(name) else @now.runs) }
}

// The column whose button has this class or state, if one does.
fn column_with(tab: BrowserTab, state: Str) -> Int? {
  button = css(".landings {state}")
  if tab.count(button) == 0 { return none }
  tab.attribute(button, "id")?.strip_prefix("column-")?.to_int()
}

table Step   | weight: Int {
  arrow      | 2
  focus      | 1
  hover      | 2
  hint       | 5
  press      | 4
  hold_down  | 4
  click      | 2
  skip       | 4
  undo       | 2
  start_over | 2
  choose     | 2
  reload     | 1
  take_hint  | 3
}

fn Session.do(edit self, tab: BrowserTab, step: Step, choice: Int) {
  column = choice % @now.model.side()
  button = css("#column-{column}")
  match step {
    :arrow => tab.press(["left", "right"][choice % 2])
    :focus => tab.focus(button)
    :hover => tab.hover(button)
    :hint => tab.press("h")
    :press | :hold_down => {
      // However long it's held, a key takes the run that's shown, or else the one with the focus.
      focused = column_with(tab, ":focus") else return
      aimed = column_with(tab, ".aimed") else focused
      @run_to(if aimed == @now.model.column { focused } else { aimed })
      key = ["enter", "space"][choice % 2]
      if step == :press { tab.press(key) } else { hold(tab, key) }
    }
    :click => {
      tab.click(button)
      @run_to(column)
    }
    :skip => {
      if @is_playing_out { tab.click("Skip") }
      @is_playing_out = false
    }
    :undo => {
      tab.press("z")
      @now = @earlier.pop() else return
      @is_playing_out = false
    }
    :start_over => {
      tab.press("r")
      if @now.runs > 0 { @earlier.push(replace(edit @now, fresh_try(@room))) }
      @is_playing_out = false
    }
    :choose => {
      // The first rooms are short enough to be won by chance.
      room = choice % 3
      choose_room(tab, room + 1)
      if room != @room or @now.has_toy { @open(room) }
    }
    :reload => {
      tab.reload()
      @open(@room)
    }
    :take_hint => for small_step in [Step.skip, Step.hint, Step.press] {
      @do(tab, small_step, choice)
    }
  }
}

fn Session.check(self, tab: BrowserTab) {
  expect tab.texts(css(".brief h2")) == [levels[@room].name] and score(tab)[0] == "{@now.runs}"
  expect contents(tab.name_of(css("#room")))
    == contents(describe_scene(scene_of(@now.model.picture())))
  expect tab.is_visible("Skip") == @is_playing_out
  expect tab.is_visible(css(".victory")) == (@now.has_toy and not @is_playing_out)
  expect json.decode<Scores>(tab.stored(:unsent, "wins") else `{}`).fewest_runs == @best
}

// What a picture's label says, whatever order it has its pieces and their squares in.
fn contents(label: Str) -> List<Text> {
  label.split('.').list().map(sentence => sentence.split(' ').list().sorted().join(" ")).sorted()
}

test "each press does just what it says, and each win is saved under its room" {
  set_time_limit(600s)
  var session = Session { has_motion: each(true, false) }, rng = random.new(1)
  tab = open_game(has_motion: session.has_motion)
  for _ in 0..300 {
    session.do(tab, draw_step(edit rng, Step.all, step => step.weight), rng.below(1000))
    session.check(tab)
  }

  expect session.best.size >= 2
}
