// The par that a made room would have with the toy's shelf on each of its squares.
import ./blueprint { Blueprint }
import ./changes { make_change }
import ./grid { Cell }
import ./scene { Scene }
import ./verdict { is_par, judge }

// Returns none if putting the shelf there would be refused, or would leave a draft.
pub fn par_with_shelf_on(scene: Scene, square: Cell) -> Int? {
  claim if make_change(scene, :place(:toy_shelf), square) returns change {
    result == judge(change.end).to_par()
  } else {
    result is none
  }

  // Whatever a verdict says, a number is the fewest runs that would win the room.
  claim if result is some(par) {
    make_change(scene, :place(:toy_shelf), square) returns change and is_par(change.end, par)
  }

  change = make_change(scene, :place(:toy_shelf), square) catch _ { return none }
  judge(change.end).to_par()
}

// One square's answer. It holds the room that it's about, since the maker's may have changed by
// the time that it's found.
pub type Trial { scene: Scene, square: Cell, par: Int? }
  claim @par == par_with_shelf_on(@scene, @square)

pub fn Trial.new(scene: Scene, square: Cell) -> Trial {
  Trial { scene, square, par: par_with_shelf_on(scene, square) }
}

// The answers so far, for one room.
pub type ShelfPars { scene: Scene, pars: Map<Cell, Int?> }
  claim every square, par in @pars { par == par_with_shelf_on(@scene, square) }

pub fn ShelfPars.new(scene: Scene) -> ShelfPars { ShelfPars { scene, pars: Map() } }

// An answer for another room takes the place of all those so far.
pub fn ShelfPars.add(edit self, trial: Trial) {
  claim @scene == trial.scene and @pars.has(trial.square)
  claim if trial.scene == old @scene {
    every square, _ in old @pars { @pars.has(square) }
  }

  if trial.scene != @scene { self = ShelfPars(trial.scene) }
  @pars[trial.square] = trial.par
}

// What's known about this room, which is nothing if the answers are for another.
pub fn ShelfPars.about(self, scene: Scene) -> ShelfPars {
  claim result.scene == scene
  claim if scene == @scene { result == self }

  if scene == @scene { self } else { ShelfPars(scene) }
}

pub fn ShelfPars.par_on(self, square: Cell) -> Int? {
  claim result == if @pars.has(square) { par_with_shelf_on(@scene, square) } else { none }

  try @pars.get(square)
}

pub fn ShelfPars.untried(self) -> List<Cell> {
  claim every square: Cell {
    result.has(square) == (square.is_inside(@scene.room.size) and not @pars.has(square))
  }

  var squares = List<Cell>()
  for y in 0..@scene.room.size {
    for x in 0..@scene.room.size {
      invariant @are_untried_before(squares, Cell { x, y })

      if not @pars.has(Cell { x, y }) { squares.push(Cell { x, y }) }
    }
  }

  squares
}

spec fn ShelfPars.are_untried_before(self, squares: [Cell], next: Cell) -> Bool {
  every square: Cell {
    is_before = square.y < next.y or (square.y == next.y and square.x < next.x)
    squares.has(square)
      == (is_before and square.is_inside(@scene.room.size) and not @pars.has(square))
  }
}

// This is false until every square has been tried.
pub fn ShelfPars.rules_out_every_square(self) -> Bool {
  claim if result {
    every square: Cell {
      if square.is_inside(@scene.room.size) { par_with_shelf_on(@scene, square) is none }
    }
  }

  @untried().is_empty() and @pars.all((_, par) => par is none)
}

// The maker keeps a change as a blueprint, and its verdict is on the room that's built from that.
pub proof fn is_judged_as_tried(scene: Scene, square: Cell) {
  require square.is_inside(scene.room.size)
  claim if make_change(scene, :place(:toy_shelf), square) returns change
      and Blueprint.of(change.end) returns layout
      and layout.build() returns rebuilt {
    rebuilt == change.end
  }
}
