// The screen where a room is made.
import icons { Icon }
import widgets/shortcuts { Command }
import ./aiming
import ./board { Board }
import ./design { Name, longest_name }
import ./making
import ./opening
import ./sharing
import ./toolbox { Toolbox }
import ./wording

type Action = nudge(right: Int, up: Int) | undo

live commands: List<Command<Action>> = [
  Command { id: :nudge(-1, 0), label: "Left", keys: "left" },
  Command { id: :nudge(1, 0), label: "Right", keys: "right" },
  Command { id: :nudge(0, 1), label: "Up", keys: "up" },
  Command { id: :nudge(0, -1), label: "Down", keys: "down" },
  Command { id: :undo, label: "Undo", keys: "z" },
  Command { id: :undo, label: "Undo", keys: "mod+z" },
]

var listener = shortcuts.Listener()

pub fn press_key(event: KeyEvent) {
  chosen = @listener.press(event, @commands) else return
  match chosen {
    :nudge(right, up) => aiming.nudge(right, up, making.scene.room.size)
    :undo => making.undo_change()
  }
}

pub view Maker() {
  <section class="brief">
    <NameField/>
    <Verdict/>
    <div class="elsewhere" role="status">
      if making.edits.is_from_elsewhere { <p>"This room was changed in another tab."</p> }
    </div>
  </section>
  <Board/>
  <Toolbox/>
  <MakerButtons/>
}

view NameField() {
  is_refused = Name.of(making.edits.typed_name) is none

  <label class="naming">
    <span>"Room's name"</span>
    <input
      autocomplete="off"
      aria-invalid={is_refused}
      value={making.edits.typed_name}
      on.input={making.type_name(value)}
      on.blur={making.finish_typing()}
    />
  </label>
  if is_refused {
    <p class="problem" role="alert">
      "A name has 1 to {longest_name} characters, so it's still “{making.design.name}”."
    </p>
  }
}

view Verdict() {
  <p class="verdict" class.ready={not making.is_draft} role="status">
    <Icon name={if making.is_draft { icons.construction } else { icons.circle_check }}/>
    {wording.announce(making.verdict)}
  </p>
}

view MakerButtons() {
  <div class="tools">
    <button
      disabled={not making.edits.can_undo()}
      data-tip="Take back the last change"
      data-tip-keys="Z"
      on.click={making.undo_change()}
    >
      <Icon name={icons.undo_2}/>"Undo"
    </button>
    <button disabled={making.is_draft} on.click={sharing.share(making.design)}>
      <Icon name={icons.share_2}/>"Share"
    </button>
    <button
      class.primary={not making.is_draft}
      disabled={making.is_draft}
      on.click={opening.play_from_maker()}
    >
      <Icon name={icons.play}/>"Play"
    </button>
  </div>
}
