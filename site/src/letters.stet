// Reads a scene from a picture in text, with a letter for each square. `@` is the child, and
// all the squares that have the same capital letter are one piece.
import ./furniture { Kind, Piece }
import ./grid { Cell }
import ./room { Room }
import ./scene { Scene }

table letter_of(kind: Kind) -> u8 {
  :cupboard  => '#'
  :toy_shelf => '*'
  :sofa      => 'S'
  :armchair  => 'A'
  :dresser   => 'D'
  :mattress  => 'M'
  :bookcase  => 'K'
  :atlas     => 'B'
  :books     => 'b'
  :cushion   => 'c'
  :drum      => 'd'
}

// Returns none unless the picture is square, has the child in it, and shows everything at rest.
pub fn parse(picture: Str) -> Scene? {
  rows = picture.lines()
  var pieces = List<Piece>()
  for kind in Kind.all {
    letter = letter_of(kind)
    cells = cells_with(rows, letter)
    if letter is not 'A'..='Z' {
      for cell in cells { pieces.push(Piece { kind, cells: [cell] }) }
    } else if not cells.is_empty() {
      pieces.push(Piece { kind, cells })
    }
  }

  child = try cells_with(rows, '@').first()
  scene = try Scene.arranged(try Room.furnished(rows.size, pieces), child)
  if print(scene) == picture { scene } else { none }
}

// The squares come from the floor up, and from left to right.
fn cells_with(rows: [Str], letter: u8) -> List<Cell> {
  var cells = List<Cell>()
  for y, row in rows.reversed() {
    for x, found in row.bytes {
      if found == letter { cells.push(Cell { x, y }) }
    }
  }

  cells
}

pub fn print(scene: Scene) -> Text {
  size = scene.room.size
  var rows = List.filled(size, List.filled(size, u8('.')))
  for piece in scene.room.pieces {
    for cell in piece.cells { rows[cell.y][cell.x] = letter_of(piece.kind) }
  }

  rows[scene.child.y][scene.child.x] = '@'
  rows.reversed().map(row => row.utf8_lossy()).join("\n")
}
