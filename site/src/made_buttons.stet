// What can be done with a made room while it's being played.
import icons { Icon }
import ./opening
import ./play { MadeRoom }
import ./sharing

pub view MadeButtons(made: MadeRoom) {
  <div class="made-tools">
    <button
      class.primary={play.is_won}
      autofocus={play.is_won}
      on.click={opening.edit_from_play(made)}
    >
      <Icon name={icons.pencil}/>"Edit"
    </button>
    <button on.click={sharing.share(made.room.design)}><Icon name={icons.share_2}/>"Share"</button>
  </div>
}
