// Tries the toy's shelf on each square of the maker's room, while the shelf is the chosen piece.
import worker
import ./aiming
import ./grid { Cell }
import ./making
import ./scene { Scene }
import ./shelf_pars { ShelfPars, Trial }

var found = ShelfPars(making.scene)

pub live is_on = making.is_open and aiming.tool == :place(:toy_shelf)
live known = @found.about(making.scene)
pub live is_busy = @is_on and not @known.untried().is_empty()
pub live has_no_square = @is_on and @known.rules_out_every_square()

pub fn par_on(square: Cell) -> Int? {
  if @is_on { @known.par_on(square) } else { none }
}

// One square can take a quarter of a second, so all of them together would hold the page up.
task try_squares {
  run while @is_on
  restart on making.scene

  await try_untried(making.scene)
}

fn try_untried(scene: Scene) {
  // It keeps nothing. So it makes no change or Undo either, since each of those is kept.
  claim never uses Storage

  _ = await all_of(@known.untried(), square => {
    if await worker.run(() => Trial(scene, square)) is some(trial) { @found.add(trial) }
  })

  // Any that are left had no worker, as when the page has gone offline since it loaded.
  for square in @known.untried() {
    _ = await Window.next_frame()
    @found.add(Trial(scene, square))
  }
}
