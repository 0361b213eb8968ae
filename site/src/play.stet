// The state of the game in hand, and the things that a player can do to it.
import ./game { Game }
import ./levels { levels }
import ./run { move_to, plan }

pub var level_index = 0
pub var game = Game(levels[0].start())

// The column that the player is thinking of landing her in.
pub var aim: Int? = none

// Whether they went on to try that run, and it was refused.
pub var was_refused = false

pub live level = levels[@level_index]

// For each column, the run that would land her there. Her own column has none.
pub live runs = List.filled_by(@game.scene.room.size, column => {
  move_to(@game.scene, column).map(move => plan(@game.scene, move))
})

pub live aimed_run = if @aim is some(column) { @runs[column] } else { none }
pub live can_move = not @game.has_toy

pub fn aim_at(column: Int) {
  if not @can_move or @aim == column { return }
  @aim = column
  @was_refused = false
}

pub fn go() {
  move = @aimed_run?.move else return
  run = @game.play(move)
  @was_refused = run.refusal is not none
  if @was_refused { return }
  @aim = none
}
