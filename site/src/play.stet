// The state of the game in hand, and the things that a player can do to it.
import ./game { Game }
import ./levels { levels }
import ./frame { Frame }
import ./run { Run, move_to, plan }
import ./show { Beat }

pub data Replay { run: Run, beat: Beat }

pub var level_index = 0
pub var game = Game(levels[0].start())

// The column that the player is thinking of landing her in.
pub var aim: Int? = none

// Whether they went on to try that run, and it was refused.
pub var was_refused = false

// The game takes a run all at once, and the page then plays it out.
pub var replay: Replay? = none
var beat_progress = 0.0

pub live level = levels[@level_index]

// For each column, the run that would land her there. Her own column has none.
pub live runs = List.filled_by(@game.scene.room.size, column => {
  move_to(@game.scene, column).map(move => plan(@game.scene, move))
})

pub live aimed_run = if @aim is some(column) { @runs[column] } else { none }
pub live can_move = @replay is none and not @game.has_toy
pub live is_won = @replay is none and @game.has_toy

pub fn frame() -> Frame {
  if @replay is some(playing) {
    return show.frame_at(playing.run, playing.beat, @beat_progress)
  }

  var still = Frame.still(@game.scene, has_toy: @game.has_toy)
  if @aimed_run?.refusal is some(:hit(hit)) { still.culprit = hit.index }
  still
}

pub fn aim_at(column: Int) {
  if not @can_move or @aim == column { return }
  @aim = column
  @was_refused = false
}

pub fn go() {
  move = @aimed_run?.move else return
  run = @game.play(move)
  @was_refused = run.refusal is not none
  if @was_refused { return }
  @aim = none
  if wants_motion() { play_out(run) }
}

// A spinning room can make the player dizzy too.
pub fn wants_motion() -> Bool { not Window.matches_media("(prefers-reduced-motion: reduce)") }

action play_out(run: Run) {
  restart if running

  for beat in show.beats(run) {
    @replay = Replay { run, beat }
    await advance_beat(show.seconds_for(run, beat))
  }

  @replay = none
}

fn advance_beat(seconds: F64) {
  @beat_progress = 0.0
  var last_frame = await Window.next_frame()
  while @beat_progress < 1.0 {
    now = await Window.next_frame()

    // A hidden tab gets no frames, so a long gap counts as a short one.
    @beat_progress = min(@beat_progress + min(now - last_frame, 100.0) / 1000.0 / seconds, 1.0)
    last_frame = now
  }
}

pub fn skip_replay() {
  play_out.stop()
  @replay = none
}
