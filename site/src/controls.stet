// The buttons under the panel, and the keys.
import icons { Icon }
import widgets/shortcuts { Command }
import ./play

type Action = aim_left | aim_right | undo | start_over | hint

// As a const, this keeps the prover from proving app.stet's claims about every handler.
live commands: List<Command<Action>> = [
  Command { id: :aim_left, label: "Aim left", keys: "left" },
  Command { id: :aim_right, label: "Aim right", keys: "right" },
  Command { id: :undo, label: "Undo", keys: "z" },
  Command { id: :undo, label: "Undo", keys: "mod+z" },
  Command { id: :start_over, label: "Start over", keys: "r" },
  Command { id: :hint, label: "Hint", keys: "h" },
]

var listener = shortcuts.Listener()

pub fn press_key(event: KeyEvent) {
  chosen = @listener.press(event, @commands) else return
  match chosen {
    :aim_left => play.nudge_aim(:left)
    :aim_right => play.nudge_aim(:right)
    :undo => play.undo_run()
    :start_over => play.start_over()
    :hint => play.hint()
  }
}

pub view PlayButtons() {
  <div class="tools">
    <button
      class.primary={play.is_stuck}
      disabled={not play.can_undo}
      data-tip="Take it back"
      data-tip-keys="Z"
      on.click={play.undo_run()}
    >
      <Icon name={icons.undo_2}/>"Undo"
    </button>
    <button
      disabled={play.game.runs == 0}
      data-tip="Tidy the room"
      data-tip-keys="R"
      on.click={play.start_over()}
    >
      <Icon name={icons.refresh_cw}/>"Start over"
    </button>
    <button
      disabled={not play.can_move or play.is_stuck}
      data-tip="Aim at the best run"
      data-tip-keys="H"
      on.click={play.hint()}
    >
      <Icon name={icons.lightbulb}/>"Hint"
    </button>
  </div>
}
