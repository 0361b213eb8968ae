// The screen where a room is made.
import icons { Icon }
import ./board { Board }
import ./making
import ./toolbox { Toolbox }
import ./wording

pub view Maker() {
  <section class="brief">
    <hgroup>
      <p>"Making a room"</p>
      <h2>{making.design.name}</h2>
    </hgroup>
    <Verdict/>
  </section>
  <Board/>
  <Toolbox/>
  <Tools/>
}

view Verdict() {
  has_par = making.verdict is :par(_)

  <p class="verdict" class.ready={has_par} role="status">
    <Icon name={if has_par { icons.circle_check } else { icons.construction }}/>
    {wording.announce(making.verdict)}
  </p>
}

view Tools() {
  <div class="tools">
    <button
      disabled={not making.can_undo}
      data-tip="Take back the last change"
      data-tip-keys="Z"
      on.click={making.undo_change()}
    >
      <Icon name={icons.undo_2}/>"Undo"
    </button>
  </div>
}
