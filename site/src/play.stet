// The state of the game in hand, and the things that a player can do to it.
import extra/undo
import ./design { Playable }
import ./frame { Frame }
import ./game { Game }
import ./levels { levels }
import ./motion { wants_motion }
import ./run { Run, runs_from }
import ./saved
import ./scene { Way }
import ./show { Beat }
import ./sound
import ./tunes

pub type Remark = hinted | refused
pub data Replay { run: Run, beat: Beat }

pub data MadeRoom { id: Text, room: Playable }

// One of the 18, or a room that a player has made.
pub type InPlay = built_in(index: Int) | made(MadeRoom)

// opening.stet decides which room this is. Until the page is ready, these only stand in for it.
pub var room: InPlay = :built_in(0)
pub var game = Game(levels[0].start)

// The kept tries take a moment to read, and a run taken before then would replace this room's.
pub var is_ready = false

// The tries that Start over has put aside. A game takes back its own runs.
var abandoned = undo.History<Game>.new()

// The column that the player is thinking of landing her in.
pub var aim: Int? = none

// Whether that column came from a hint, or they've tried it and been refused.
pub var remark: Remark? = none

// The game takes a run all at once, and the page then plays it out.
pub var replay: Replay? = none
var beat_progress = 0.0

pub live level = match @room {
  :built_in(index) => levels[index]
  :made(made) => made.room.level
}

pub live runs = runs_from(@game.scene)
pub live aimed_run = if @aim is some(column) { @runs[column] } else { none }
pub live can_move = @is_ready and not is_playing_out() and not @game.has_toy
pub live is_won = not is_playing_out() and @game.has_toy
pub live can_undo = @game.runs > 0 or @abandoned.can_undo()
live advice = @game.advice()
pub live solution = @advice.solution
pub live is_stuck = @can_move and @solution is none
pub live runs_to_undo = if @is_stuck { @advice.runs_to_undo } else { none }

tested claim if @aim is some(column) { @can_move and 0 <= column < @game.scene.room.size }
tested claim if @replay is some(playing) { playing.run.end() == @game.scene and not @is_won }

// The room comes into play with the try that's kept for it.
pub fn enter(next: InPlay) {
  clear_stage()
  @room = next
  @game = saved.game_in(@level)
  @abandoned.clear()
  @is_ready = true
}

pub fn frame() -> Frame {
  if @replay is some(playing) {
    return show.frame_at(playing.run, playing.beat, @beat_progress)
  }

  var still = Frame.still(@game.scene, has_toy: @game.has_toy)
  if @aimed_run?.refusal is some(:hit(hit)) { still.culprit = hit.index }
  still
}

pub fn aim_at(column: Int) {
  if not @can_move or @aim == column { return }
  @aim = column
  @remark = none
}

pub fn nudge_aim(way: Way) {
  column = (@aim else @game.scene.child.x) + way.step
  if 0 <= column < @game.scene.room.size { aim_and_focus(column) }
}

pub fn hint() {
  if not @can_move { return }
  move = @solution?.first() else return
  aim_and_focus(@game.scene.child.x + move.count * move.way.step)
  @remark = :hinted
}

// With the focus on a column, Enter goes there.
fn aim_and_focus(column: Int) {
  if not @can_move { return }
  aim_at(column)
  Window.focus("column-{column}")
}

// This is a function, and not a live value, so that app.stet's claim can ask about its calls.
fn is_playing_out() -> Bool { @replay is not none }

pub fn go() {
  if is_playing_out() { return }
  move = @aimed_run?.move else return
  run = @game.play(move) else return
  if run.refusal is not none {
    @remark = :refused
    sound.play(tunes.refusal)
    show_room()
    return
  }

  if @game.has_toy { saved.record_win(@level, @game.runs) }
  keep_change()
  if wants_motion() { play_out(run) }
  show_room()
}

action play_out(run: Run) {
  restart if running

  for beat in show.beats(run) {
    @replay = Replay { run, beat }
    sound.play(tunes.for_beat(run, beat))
    await advance_beat(show.seconds_for(run, beat))
  }

  @replay = none
}

fn advance_beat(seconds: F64) {
  @beat_progress = 0.0
  var last_frame = await Window.next_frame()
  while @beat_progress < 1.0 {
    now = await Window.next_frame()

    // A hidden tab gets no frames, so a long gap counts as a short one.
    @beat_progress = min(@beat_progress + min(now - last_frame, 100.0) / 1000.0 / seconds, 1.0)
    last_frame = now
  }
}

pub fn skip_replay() {
  stop_replay()
  show_room()
}

fn stop_replay() {
  play_out.stop()
  @replay = none
}

pub fn undo_run() {
  if not @can_undo { return }
  if @game.runs > 0 { @game = @game.undone(1) } else { @abandoned.undo(edit @game) }
  keep_change()
}

// This can be undone too, so a slip of the finger loses nothing.
pub fn start_over() {
  if @game.runs == 0 { return }
  @abandoned.record(@game)
  @game = Game(@level.start)
  keep_change()
}

fn keep_change() {
  saved.keep_try(@level, @game)
  remember_room()
  clear_stage()
}

// Another tab may have played since, so this is for each thing that counts as playing the room.
pub fn remember_room() {
  if @room is :made(made) { saved.remember_made(made.id) } else { saved.remember_level(@level) }
}

// This is false if the room is won, or another tab has changed its try.
pub fn is_as_kept() -> Bool { @game == saved.game_in(@level) }

// A small window may have been scrolled away from the room, and from the warnings that go over it.
// After a win, it's the panel that has to be seen.
fn show_room() {
  if not @is_won { Window.scroll_into_view("stage") }
}

pub fn clear_stage() {
  stop_replay()
  @aim = none
  @remark = none
}
