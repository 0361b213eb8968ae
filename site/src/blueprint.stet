// A room's layout as plain data: its size, and where she and each piece start. It may have come
// from a link or from storage, so nothing about it is trusted until it has been built.
import json { Json }
import ./furniture { Kind, Piece }
import ./grid { Cell }
import ./room { Room }
import ./scene { Scene }

pub const narrowest = 6
pub const widest = 9

// The ways that a piece can stand upright. Links hold these names, so they mustn't change.
pub table Shape  | kind: Kind | label: Str {
  toy_shelf      | :toy_shelf | "Toy's shelf"
  cupboard       | :cupboard  | "Cupboard"
  cushion        | :cushion   | "Cushion"
  books          | :books     | "Pile of books"
  drum           | :drum      | "Drum"
  atlas          | :atlas     | "Big atlas"
  bookcase       | :bookcase  | "Bookcase"
  mattress       | :mattress  | "Mattress"
  dresser        | :dresser   | "Dresser"
  armchair_left  | :armchair  | "Armchair, back on the left"
  armchair_right | :armchair  | "Armchair, back on the right"
  sofa_left      | :sofa      | "Sofa, back on the left"
  sofa_right     | :sofa      | "Sofa, back on the right"
}

Shape is Json

// From the floor up, and from left to right.
table squares_of(shape: Shape) -> List<(Int, Int)> {
  :toy_shelf or :cupboard or :cushion or :books or :drum => [(0, 0)]
  :atlas          => [(0, 0), (1, 0)]
  :bookcase       => [(0, 0), (0, 1)]
  :mattress       => [(0, 0), (1, 0), (2, 0)]
  :dresser        => [(0, 0), (1, 0), (0, 1), (1, 1)]
  :armchair_left  => [(0, 0), (1, 0), (0, 1)]
  :armchair_right => [(0, 0), (1, 0), (1, 1)]
  :sofa_left      => [(0, 0), (1, 0), (2, 0), (0, 1)]
  :sofa_right     => [(0, 0), (1, 0), (2, 0), (2, 1)]
}

// The piece that has this shape, with its bottom left on `corner`.
pub fn Shape.at(self, corner: Cell) -> Piece {
  cells = squares_of(self).map(((x, y)) => Cell { x: corner.x + x, y: corner.y + y })
  Piece { kind: @kind, cells }
}

// A shape, and the x and y of its bottom left. As a tuple, it takes little space in a link.
pub type Placement = (Shape, Int, Int)

fn piece_of(placement: Placement) -> Piece {
  (shape, x, y) = placement
  shape.at(Cell { x, y })
}

fn placement_of(piece: Piece) -> Placement {
  claim piece_of(result) == piece

  corner = piece.cells[0]
  shape = Shape.all.first_where(shape => shape.at(corner) == piece)
    else panic("a room starts with its pieces upright")
  (shape, corner.x, corner.y)
}

pub data Blueprint { size: Int, child: (Int, Int), pieces: List<Placement> }
Blueprint is Json

pub fn Blueprint.empty(size: Int) -> Blueprint { Blueprint { size, child: (0, 0), pieces: [] } }

// The scene has to be one that hasn't turned.
pub fn Blueprint.of(start: Scene) -> Blueprint {
  claim result.shows(start)

  Blueprint {
    size: start.room.size,
    child: (start.child.x, start.child.y),
    pieces: start.room.pieces.map(placement_of),
  }
}

// She and each piece are just where the blueprint has them, and there's nothing else.
pub spec fn Blueprint.shows(self, scene: Scene) -> Bool {
  @size == scene.room.size
    and @child == (scene.child.x, scene.child.y)
    and @pieces.size == scene.room.pieces.size
    and every i in 0..@pieces.size { piece_of(@pieces[i]) == scene.room.pieces[i] }
}

// Why the maker couldn't have made a blueprint.
pub type Flaw = wrong_size | two_shelves | bad_fit | not_at_rest

// Like any scene, the result is at rest and has nothing overlapping.
pub fn Blueprint.build(self) -> Scene fails Flaw {
  claim if succeeds {
    @shows(result) and result.room.turns == 0 and 6 <= @size <= 9
  }

  if not (narrowest <= @size <= widest) { fail :wrong_size }
  if @pieces.count(((shape, _, _)) => shape == :toy_shelf) > 1 { fail :two_shelves }
  if not @pieces.all(((_, x, y)) => Cell { x, y }.is_inside(@size)) { fail :bad_fit }
  room = Room.furnished(@size, @pieces.map(piece_of)) else fail :bad_fit
  child = Cell { x: @child.0, y: @child.1 }
  if not room.is_free(child) { fail :bad_fit }

  scene = Scene.arranged(room, child) else fail :not_at_rest
  if scene.child != child or scene.room.pieces != room.pieces { fail :not_at_rest }
  scene
}

pub fn Blueprint.can_be_built(self) -> Bool {
  _ = @build() catch _ { return false }
  true
}

// This is for a blueprint that the maker made, or that has been built before.
pub fn Blueprint.start(self) -> Scene {
  @build() catch _ {
    panic("a room that can't be built is never listed or opened")
  }
}

// Two rooms have the same key if they have the same layout, in whatever order it was placed.
pub fn Blueprint.key(self) -> Text {
  json.encode(Blueprint { ..self, pieces: @pieces.sorted_by(((_, x, y)) => (x, y)) })
}

// So one layout can't be given another's try or stars.
pub proof fn a_key_has_one_layout(a: Blueprint, b: Blueprint) {
  claim if a.key() == b.key() {
    json.try_decode<Blueprint>(a.key()) is not none
      and a.size == b.size
      and a.child == b.child
      and is_permutation(a.pieces, b.pieces)
  }
}
