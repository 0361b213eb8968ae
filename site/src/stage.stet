// The big picture of the room, with a button over each column.
import browser
import icons { Icon }
import ./art/effects { draw_confetti }
import ./art/picture { draw_picture }
import ./art/shapes { Pen }
import ./art/trail { draw_trail }
import ./motion { animate }
import ./play
import ./run { Run }
import ./wording

pub view Stage() {
  <div id="stage" class="stage" class.refusing={play.remark == :refused}>
    <canvas
      id="room"
      role="img"
      aria-label={wording.describe_scene(play.game.scene)}
      on.mount={await animate(element, draw_stage)}
    ></canvas>
    <div
      class="landings"
      role="group"
      aria-label="Where she lands"
      class.resting={not play.can_move}
    >
      for column, run in play.runs key column { <Landing column={column} run={run}/> }
    </div>
    <Warning/>
  </div>
}

// This is over the room because on a phone the panel may be out of sight.
view Warning() {
  if play.remark == :refused and play.aimed_run is some(run) {
    <p class="banner" role="alert">{wording.describe(run)}</p>
  } else if play.is_stuck {
    <p class="banner" role="alert">
      "She can't reach the {play.level.toy.name} from here. Undo, or start over."
    </p>
  }
}

view Landing(column: Int, run: Run?) {
  // A finger can't hover, so its first tap on a column only aims.
  var is_first_tap = false

  // A key takes the run that's being shown, even if the pointer has aimed away from the focus.
  fn press(event: PointerEvent) {
    has_focus = not Window.find("#column-{column}:focus", "id").is_empty()
    is_key = has_focus and event.click_count == 0
    if not is_key or play.aimed_run is none { play.aim_at(column) }
    if is_key or not @is_first_tap { play.go() }
    @is_first_tap = false
  }

  <button
    id="column-{column}"
    class="plain"
    class.aimed={play.aim == column}
    class.refused={run?.refusal is not none}
    aria-label={if run is some(planned) { wording.name_move(planned.move) } else { "She's here" }}
    on.pointerdown={@is_first_tap = event.touch and play.aim != column}
    on.pointercancel={@is_first_tap = false}
    on.mousemove={play.aim_at(column)}
    on.focus={play.aim_at(column)}
    on.click={press(event)}
  >
    if run is some(planned) {
      if play.aim == column and planned.refusal is none {
        <small class="again for-touch">"Tap again"</small>
      }
      <span class="count">"{planned.move.count}"</span>
    } else {
      <span class="here"><Icon name={icons.footprints}/></span>
    }
  </button>
}

fn draw_stage(pen: Pen, clock: F64) {
  draw_picture(pen, play.level.decor(), play.frame(), clock: clock)
  if play.aimed_run is some(run) { draw_trail(pen, run, clock) }
  if play.is_won { draw_confetti(pen, play.game.scene.room.size, clock) }
}
