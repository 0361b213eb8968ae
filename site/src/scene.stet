// The child in her room, at a moment when nothing is moving, and the two things that can happen
// next: she does a cartwheel, or the room does a quarter turn.
import json { Json }
import ./furniture { Piece }
import ./grid { Cell, Spin }
import ./room { Room, a_fall_has_one_ending }

part proofs/scene

// Like a wheel, she spins clockwise to go right. The room then spins the other way.
pub table Way | step: Int | her_spin: Spin | room_spin: Spin {
  left        | -1        | :anticlockwise | :clockwise
  right       | 1         | :clockwise     | :anticlockwise
}

Way is Json

// x grows to the right, and a spin's sign is clockwise.
claim Way.right.step == 1 and Way.left.step == -1 and Spin.clockwise.sign == 1

claim every way: Way {
  way.her_spin.sign == way.step and way.room_spin.sign == -way.step
}

// The room is frozen so that her cartwheels can share it, since a search makes many thousands.
pub type Scene { pub readonly room: Frozen<Room>, pub readonly child: Cell }
  claim @room.is_settled()
  // She has a square to herself, and something to stand on.
  claim @room.is_free(@child) and not @room.is_free(@child.below())

pub spec fn Scene.is_like(self, other: Scene) -> Bool {
  @child == other.child and @room.is_like(other.room)
}

// Lets the furniture settle, and drops her in. Returns none if something is in her square.
pub fn Scene.arranged(room: Room, child: Cell) -> Scene? {
  settled = room.settled()
  if not settled.is_free(child) { return none }
  Scene { child: footing(settled, child), room: Frozen.of(settled) }
}

// Where she comes down if she's let go at `from`.
fn footing(room: Room, from: Cell) -> Cell {
  proved require room.is_free(from)
  claim result.x == from.x and result.y <= from.y
  claim every y in result.y..=from.y { room.is_free(Cell { x: from.x, y }) }
  claim room.is_free(result) and not room.is_free(result.below())

  var cell = from
  while room.is_free(cell.below()) { cell = cell.below() }
  cell
}

// She has come straight down from this height, with nothing in the way.
pub spec fn Scene.has_dropped_from(self, height: Int) -> Bool {
  @child.y <= height and every y in @child.y..=height { @room.is_free(Cell { x: @child.x, y }) }
}

// She's one square along, and has gone up one step with headroom, or else down any drop or none.
pub spec fn Scene.is_cartwheel_after(self, before: Scene, way: Way) -> Bool {
  has_climbed = @child.y == before.child.y + 1 and @room.is_free(before.child.above())
  @room == before.room
    and @child.x == before.child.x + way.step
    and (has_climbed or @has_dropped_from(before.child.y))
}

// Returns none if she has no room.
pub fn Scene.cartwheel(self, way: Way) -> Scene? {
  claim if result is some(next) {
    next.room == @room and next.child.x == @child.x + way.step and next.child.y <= @child.y + 1
  }

  // There's at most one landing that the rule allows, and if there's one, she takes it.
  claim every next: Scene { (result == next) == next.is_cartwheel_after(self, way) }

  // She's only ever stopped by something that's straight in front of her.
  claim if result is none {
    not @room.is_free(Cell { x: @child.x + way.step, y: @child.y })
  }

  ahead = Cell { x: @child.x + way.step, y: @child.y }
  if @room.is_free(ahead) { return Scene { room: @room, child: footing(@room, ahead) } }
  if not @room.is_free(@child.above()) or not @room.is_free(ahead.above()) { return none }
  Scene { room: @room, child: ahead.above() }
}

// She has to be beside the toy's shelf or on top of it. From below, the shelf is in her way.
pub fn Scene.can_reach_toy(self) -> Bool {
  claim result == any piece in @room.pieces {
    piece.kind == :toy_shelf and any cell in piece.cells {
      (cell.x - @child.x).abs() + (cell.y - @child.y).abs() == 1 and cell.y <= @child.y
    }
  }

  reach = [
    Cell { x: @child.x - 1, y: @child.y },
    Cell { x: @child.x + 1, y: @child.y },
    @child.below(),
  ]
  @room.pieces.any(piece => piece.kind == :toy_shelf and reach.any(cell => piece.cells.has(cell)))
}

// Some part of the piece is in the square at the start of its fall, at the end, or on the way.
pub spec fn passes_through(start: Piece, end: Piece, square: Cell) -> Bool {
  any k in 0..start.cells.size {
    start.cells[k].x == square.x and end.cells[k].y <= square.y <= start.cells[k].y
  }
}

// Some part of the piece is in the square once it has done `drop` squares of its fall.
pub spec fn is_in_after(start: Piece, end: Piece, square: Cell, drop: Int) -> Bool {
  any k in 0..start.cells.size {
    start.cells[k].x == square.x
      and start.cells[k].y - drop == square.y
      and 0 <= drop <= start.cells[k].y - end.cells[k].y
  }
}

// A proof that compares two scenes has to be told that working out a quarter doesn't overflow.
pub spec fn Scene.can_work_out(self, spin: Spin) -> Bool {
  @room.turned(spin) returns _ and @room.turned(spin).settled() returns _
}

// Nothing touches her, if the room turns a quarter from here and its furniture falls.
pub spec fn Scene.is_safe_to_turn(self, spin: Spin) -> Bool {
  turned = @room.turned(spin)
  every i in 0..turned.pieces.size {
    not passes_through(turned.pieces[i], turned.settled().pieces[i], @child)
  }
}

// The room has turned exactly one quarter and has settled, and she has come down her column.
pub spec fn Scene.is_quarter_after(self, before: Scene, spin: Spin) -> Bool {
  @room == before.room.turned(spin).settled()
    and @child.x == before.child.x
    and @has_dropped_from(before.child.y)
}

// The piece at `index` would reach her after falling `drop` squares. If that's 0, the turn itself
// would put the piece on her.
pub data Hit { index: Int, drop: Int }

// That piece does reach her after that drop, and nothing reaches her sooner.
pub spec fn Hit.is_first(self, turned: Room, settled: Room, child: Cell) -> Bool {
  0 <= @index < turned.pieces.size
    and is_in_after(turned.pieces[@index], settled.pieces[@index], child, @drop)
    and every i in 0..turned.pieces.size {
      every drop in 0..@drop {
        not is_in_after(turned.pieces[i], settled.pieces[i], child, drop)
      }
    }
}

pub spec fn Scene.is_first_hit_by(self, hit: Hit, spin: Spin) -> Bool {
  hit.is_first(@room.turned(spin), @room.turned(spin).settled(), @child)
}

pub type Tumble = safe(Scene) | hit(Hit)

// A room before and after its furniture falls, which is the same wherever she is.
pub type Fall { pub readonly loose: Room, pub readonly settled: Frozen<Room> }
  claim @loose.settled() returns _ and @settled.value == @loose.settled()

pub fn Fall.new(take loose: Room) -> Fall {
  claim result.loose == old loose

  settled = Frozen.of(loose.settled())
  Fall { loose, settled }
}

// She stays where she is while the furniture falls, and then comes down on whatever is under her.
pub fn Fall.around(self, child: Cell) -> Tumble {
  proved require child.is_inside(@loose.size)
  claim (result is :safe(_)) == every i in 0..@loose.pieces.size {
    not passes_through(@loose.pieces[i], @settled.pieces[i], child)
  }

  claim if result is :safe(next) {
    next.room == @settled and next.child.x == child.x and next.has_dropped_from(child.y)
  }

  claim if result is :hit(hit) { hit.is_first(@loose, @settled, child) }

  if first_hit(@loose, @settled, child) is some(hit) { return :hit(hit) }
  :safe(Scene { child: footing(@settled, child), room: @settled })
}

pub spec fn Fall.follows(self, room: Room, spin: Spin) -> Bool {
  room.turned(spin) returns _ and @loose == room.turned(spin)
}

// She stays where she is while the room turns a quarter behind her, and then comes `fall`.
pub fn Scene.tumble(self, spin: Spin, fall: Fall) -> Tumble {
  proved require fall.follows(@room, spin)
  claim (result is :safe(_)) == @is_safe_to_turn(spin)
  claim if result is :safe(next) { next.is_quarter_after(self, spin) }
  claim if result is :hit(hit) { @is_first_hit_by(hit, spin) }

  fall.around(@child)
}

fn first_hit(turned: Room, settled: Room, child: Cell) -> Hit? {
  proved require settled.fell_from(turned)
  claim (result is none) == every i in 0..turned.pieces.size {
    not passes_through(turned.pieces[i], settled.pieces[i], child)
  }

  claim if result is some(hit) {
    0 <= hit.index < turned.pieces.size
      and passes_through(turned.pieces[hit.index], settled.pieces[hit.index], child)
  }

  claim if result is some(hit) { hit.is_first(turned, settled, child) }

  var first: Hit? = none
  for index, piece in turned.pieces {
    drop = drop_onto(piece, settled.pieces[index], child) else continue
    if first is some(earlier) and earlier.drop <= drop { continue }
    first = Hit { index, drop }
  }

  first
}

// How far a piece falls before it's in the square, or none if it never is.
fn drop_onto(start: Piece, end: Piece, square: Cell) -> Int? {
  proved require start.cells.size == end.cells.size
  claim (result is not none) == passes_through(start, end, square)
  claim if result is some(drop) {
    is_in_after(start, end, square, drop)
      and every less in 0..drop { not is_in_after(start, end, square, less) }
  }

  var least: Int? = none
  for k, cell in start.cells {
    if cell.x != square.x or not (end.cells[k].y <= square.y <= cell.y) { continue }
    drop = cell.y - square.y
    least = min(drop, least else drop)
  }

  least
}
