// The par that a made room would have with the toy's shelf on each of its squares.
import ./changes { make_change }
import ./grid { Cell }
import ./scene { Scene }
import ./verdict { judge }

// Returns none if putting the shelf there would be refused, or would leave a draft.
pub fn par_with_shelf_on(scene: Scene, square: Cell) -> Int? {
  change = make_change(scene, :place(:toy_shelf), square) catch _ { return none }
  judge(change.end).to_par()
}

// One square's answer. It holds the room that it's about, since the maker's may have changed by
// the time that it's found.
pub type Trial { scene: Scene, square: Cell, par: Int? }

pub fn Trial.new(scene: Scene, square: Cell) -> Trial {
  Trial { scene, square, par: par_with_shelf_on(scene, square) }
}

// The answers so far, for one room.
pub type ShelfPars { scene: Scene, pars: Map<Cell, Int?> }

pub fn ShelfPars.new(scene: Scene) -> ShelfPars { ShelfPars { scene, pars: Map() } }

// An answer for another room takes the place of all those so far.
pub fn ShelfPars.add(edit self, trial: Trial) {
  if trial.scene != @scene { self = ShelfPars(trial.scene) }
  @pars[trial.square] = trial.par
}

// What's known about this room, which is nothing if the answers are for another.
pub fn ShelfPars.about(self, scene: Scene) -> ShelfPars {
  if scene == @scene { self } else { ShelfPars(scene) }
}

pub fn ShelfPars.par_on(self, square: Cell) -> Int? { try @pars.get(square) }

pub fn ShelfPars.untried(self) -> List<Cell> {
  var squares = List<Cell>()
  for y in 0..@scene.room.size {
    for x in 0..@scene.room.size {
      if not @pars.has(Cell { x, y }) { squares.push(Cell { x, y }) }
    }
  }

  squares
}

// This is false until every square has been tried.
pub fn ShelfPars.rules_out_every_square(self) -> Bool {
  @untried().is_empty() and @pars.all((_, par) => par is none)
}
