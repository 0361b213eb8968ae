// The screen where a room is made.
import icons { Icon }
import widgets/shortcuts { Command }
import ./board { Board }
import ./making
import ./toolbox { Toolbox }
import ./wording

type Action = nudge(right: Int, up: Int) | undo

live commands: List<Command<Action>> = [
  Command { id: :nudge(-1, 0), label: "Left", keys: "left" },
  Command { id: :nudge(1, 0), label: "Right", keys: "right" },
  Command { id: :nudge(0, 1), label: "Up", keys: "up" },
  Command { id: :nudge(0, -1), label: "Down", keys: "down" },
  Command { id: :undo, label: "Undo", keys: "z" },
  Command { id: :undo, label: "Undo", keys: "mod+z" },
]

var listener = shortcuts.Listener()

pub fn press_key(event: KeyEvent) {
  chosen = @listener.press(event, @commands) else return
  match chosen {
    :nudge(right, up) => making.nudge_cursor(right, up)
    :undo => making.undo_change()
  }
}

pub view Maker() {
  <section class="brief">
    <hgroup>
      <p>"Making a room"</p>
      <h2>{making.design.name}</h2>
    </hgroup>
    <Verdict/>
  </section>
  <Board/>
  <Toolbox/>
  <Tools/>
}

view Verdict() {
  has_par = making.verdict is :par(_)

  <p class="verdict" class.ready={has_par} role="status">
    <Icon name={if has_par { icons.circle_check } else { icons.construction }}/>
    {wording.announce(making.verdict)}
  </p>
}

view Tools() {
  <div class="tools">
    <button
      disabled={not making.can_undo}
      data-tip="Take back the last change"
      data-tip-keys="Z"
      on.click={making.undo_change()}
    >
      <Icon name={icons.undo_2}/>"Undo"
    </button>
  </div>
}
