import ./furniture { Kind }

fn piece(kind: Kind, squares: [(Int, Int)]) -> Piece {
  Piece { kind, cells: squares.map(((x, y)) => Cell { x, y }) }
}

fn room_of(pieces: [Piece]) -> Room { Room.furnished(4, pieces) else panic("the pieces don't fit") }

test "pieces that overlap, or stick out, don't make a room" {
  expect Room.furnished(4, [piece(:atlas, [(0, 0), (1, 0)]), piece(:drum, [(1, 0)])]) is none
  expect Room.furnished(4, [piece(:atlas, [(3, 0), (4, 0)])]) is none
}

test "a turn carries the floor's furniture up a wall, and it then falls in a stack" {
  room = room_of([piece(:drum, [(3, 0)]), piece(:atlas, [(0, 0), (1, 0)])]).turned(:anticlockwise)
  expect room.pieces == [piece(:drum, [(3, 3)]), piece(:atlas, [(3, 0), (3, 1)])]
  expect room.settled().pieces == [piece(:drum, [(3, 2)]), piece(:atlas, [(3, 0), (3, 1)])]
}

test "a cupboard stays up, and catches a piece by one end" {
  cupboard = piece(:cupboard, [(1, 1)])
  room = room_of([cupboard, piece(:atlas, [(1, 3), (2, 3)])])
  expect room.settled().pieces == [cupboard, piece(:atlas, [(1, 2), (2, 2)])]
}

test "a stack falls together, whichever piece is listed first" {
  room = room_of([piece(:drum, [(0, 3)]), piece(:books, [(0, 2)])])
  expect room.settled().pieces == [piece(:drum, [(0, 1)]), piece(:books, [(0, 0)])]
}

fn hook(left: Int, bottom: Int) -> Piece {
  piece(:sofa, [(0, 0), (1, 0), (1, 1), (1, 2), (0, 2)].map(((x, y)) => (left + x, bottom + y)))
}

test "pieces that each rest on the other fall together, until one of them is caught" {
  cupboard = piece(:cupboard, [(0, 1)])
  expect room_of([hook(1, 1), piece(:atlas, [(0, 2), (1, 2)])]).settled().pieces
    == [hook(1, 0), piece(:atlas, [(0, 1), (1, 1)])]
  caught = room_of([hook(1, 1), piece(:atlas, [(0, 2), (1, 2)]), cupboard])
  expect caught.settled() == caught
}

test "a piece stops at the first thing under it, even if there's room further down" {
  under = each(piece(:cupboard, [(1, 1)]), piece(:armchair, [(0, 0), (0, 1), (1, 1)]))
  expect room_of([piece(:drum, [(1, 3)]), under]).settled().pieces
    == [piece(:drum, [(1, 2)]), under]
}

test "a piece that's caught far to the right holds up what's on it far to the left" {
  stairs = [
    piece(:drum, [(0, 3)]),
    piece(:atlas, [(0, 2), (1, 2)]),
    piece(:mattress, [(1, 1), (2, 1), (3, 1)]),
    piece(:cupboard, [(3, 0)]),
  ]
  expect room_of(stairs).settled().pieces == stairs
}
