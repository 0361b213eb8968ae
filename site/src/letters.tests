test "capitals join into one piece, and small letters don't" {
  scene = parse("...\ncc.\nBB@") else panic("it should parse")
  expect scene.child == Cell { x: 2, y: 0 }
  expect scene.room.pieces.map(piece => (piece.kind, piece.cells.size))
    == [(:atlas, 2), (:cushion, 1), (:cushion, 1)]
}

test "a picture that isn't of a scene at rest is refused" {
  expect parse(each("", "..\n..", "c.\n.@", "@.\n..", "...\n.@.", "..\n?@", "..\n@@")) is none
}
