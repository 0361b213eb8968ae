// Why the furniture ends up settled, and what follows from that.
part of room

// If some pieces could fall on from there, their drops could have been one longer.
proof fn nothing_falls_further(room: Room, drops: [Int], fallen: [Piece], group: [Bool]) {
  require room.allows(drops) and room.is_upper_bound(drops) and can_fall_together(fallen, group)
  require fallen.size == room.pieces.size and every i in 0..fallen.size {
    fallen[i].kind == room.pieces[i].kind
      and fallen[i].cells.size == room.pieces[i].cells.size
      and every k, cell in room.pieces[i].cells {
        fallen[i].cells[k].x == cell.x and fallen[i].cells[k].y == cell.y - drops[i]
      }
  }

  claim not group.has(true)

  longer = range_list(0, drops.size).map(i => drops[i] + Int(group[i]))
  prove room.allows(longer)

  // But no drop can be longer, so the group is empty.
  prove every i in 0..drops.size { longer[i] <= drops[i] }
}

pub proof fn each_settled_piece_is_held_up(room: Room, index: Int) {
  require room.is_settled() and 0 <= index < room.pieces.size
  claim is_held_up(room.pieces, index)

  alone = range_list(0, room.pieces.size).map(i => i == index)
  prove alone[index] and not can_fall_together(room.pieces, alone)
}

// The claims on `settled` leave it no choice: each piece has just one place where it can end up.
pub proof fn a_fall_has_one_ending(a: Room, b: Room, a_end: Room, b_end: Room) {
  require a.is_like(b)
  require a_end.fell_from(a) and a_end.is_settled() and b_end.fell_from(b) and b_end.is_settled()
  claim a_end.is_like(b_end)
  claim every i in 0..a.pieces.size {
    every j in 0..b.pieces.size {
      if a.pieces[i] == b.pieces[j] { a_end.pieces[i] == b_end.pieces[j] }
    }
  }

  settled_is_lowest(a, b, a_end, b_end)
  settled_is_lowest(b, a, b_end, a_end)
  prove every i in 0..a.pieces.size {
    every j in 0..b.pieces.size {
      if a.pieces[i] == b.pieces[j] { a_end.pieces[i] == b_end.pieces[j] }
    }
  }
}

// If some pieces had stopped higher than they do in another fall, those could still fall together.
proof fn settled_is_lowest(a: Room, b: Room, a_end: Room, b_end: Room) {
  require a.is_like(b) and a_end.fell_from(a) and b_end.fell_from(b) and a_end.is_settled()
  claim every i in 0..a.pieces.size {
    every j in 0..b.pieces.size {
      if a.pieces[i] == b.pieces[j] { a_end.pieces[i].cells[0].y <= b_end.pieces[j].cells[0].y }
    }
  }

  twins = a.pieces.map(piece => b.pieces.find(piece) else 0)
  prove every i in 0..a.pieces.size {
    twins[i] < b.pieces.size and b.pieces[twins[i]] == a.pieces[i]
  }

  higher = range_list(0, a.pieces.size)
    .map(i => a_end.pieces[i].cells[0].y > b_end.pieces[twins[i]].cells[0].y)
  prove every i in 0..a.pieces.size {
    if higher[i] {
      every k, cell in a_end.pieces[i].cells { cell.y > b_end.pieces[twins[i]].cells[k].y >= 0 }
    }
  }

  prove every i in 0..a.pieces.size {
    every j in 0..a.pieces.size {
      if higher[i] and not higher[j] {
        every upper in a_end.pieces[i].cells {
          every lower in a_end.pieces[j].cells { upper.x != lower.x or upper.y != lower.y + 1 }
        }
      }
    }
  }

  // The room is settled, so this group has to be empty.
  prove can_fall_together(a_end.pieces, higher)
  prove every i in 0..a.pieces.size { not higher[i] }
}
