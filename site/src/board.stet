// The maker's picture of the room, with a button over each square.
import browser
import ./aiming
import ./art/picture { draw_picture }
import ./art/samples { draw_aim }
import ./art/shapes { Pen }
import ./grid { Cell }
import ./making
import ./motion { animate }
import ./scouting
import ./wording

pub view Board() {
  size = making.scene.room.size

  <div class="stage" class.refusing={aiming.objection is not none} class.scouting={scouting.is_on}>
    <canvas
      id="room"
      role="img"
      aria-label={wording.describe_scene(making.scene)}
      on.mount={await animate(element, draw_board)}
    ></canvas>
    <div class="squares" role="group" aria-label="Squares" on.pointerleave={aiming.unmark()}>
      for y in reverse 0..size {
        <div>
          for x in 0..size { <Square square={Cell { x, y }}/> }
        </div>
      }
    </div>
    <div role="status">
      if scouting.has_no_square {
        <p class="no-square">"No square gives a par. Change the furniture, or move her."</p>
      }
    </div>
    if aiming.objection is some(objection) {
      <div class="objection"><p class="banner" role="alert">{wording.object(objection)}</p></div>
    }
  </div>
}

view Square(square: Cell) {
  live par = scouting.par_on(square)

  // Enter and Space click the square that has the focus, though the pointer may have marked
  // another.
  fn press(event: PointerEvent) {
    is_key = aiming.cursor.focused() == square and event.click_count == 0
    making.use_tool(aiming.tool, if is_key { aiming.square } else { square })
  }

  name = wording.name_square(square)

  <button
    id="square-{square.x}-{square.y}"
    class="plain"
    class.cursor={square == aiming.square}
    aria-label={if @par is some(par) { "{name}, par {par}" } else { name }}
    tabindex={if square == aiming.square { 0 } else { -1 }}
    on.pointermove={if not event.touch { aiming.mark(square) }}
    on.focus={aiming.note_focus(square)}
    on.blur={aiming.note_blur()}
    on.keydown={
      if event.key is "Delete" | "Backspace" { making.use_tool(:take_out, aiming.square) }
    }
    on.click={press(event)}
  >
    if square.y == 0 { <small class="file">{name[..1]}</small> }
    if square.x == 0 { <small class="rank">{name[1..]}</small> }
    if @par is some(par) { <span class="par">"{par}"</span> }
  </button>
}

fn draw_board(pen: Pen, clock: F64) {
  draw_picture(pen, making.design.decor(), making.frame(), clock: clock)
  if aiming.cursor.marked is some(square) {
    draw_aim(pen, making.scene.room, aiming.tool, square, making.design.toy, making.would_allow)
  }
}
