// It makes no difference in what order a scene lists its pieces, or how far it has turned in all.
part of scene

proof fn free_alike(a: Room, b: Room) {
  require a.is_like(b)
  claim every cell: Cell { a.is_free(cell) == b.is_free(cell) }
}

pub proof fn reaches_alike(a: Scene, b: Scene) {
  require a.is_like(b)
  claim a.can_reach_toy() == b.can_reach_toy()
}

pub proof fn cartwheels_alike(a: Scene, b: Scene, a_next: Scene, way: Way) {
  require a.is_like(b) and a_next.is_cartwheel_after(a, way)
  claim b.cartwheel(way) is not none
  claim every b_next: Scene {
    if b_next.is_cartwheel_after(b, way) { a_next.is_like(b_next) }
  }

  free_alike(a.room, b.room)
}

proof fn turns_alike(a: Room, b: Room, spin: Spin) {
  require a.is_like(b) and a.turned(spin) returns _ and b.turned(spin) returns _
  claim a.turned(spin).is_like(b.turned(spin))
}

pub proof fn safe_alike(a: Scene, b: Scene, spin: Spin) {
  require a.can_work_out(spin) and b.can_work_out(spin)
  require a.is_like(b) and a.is_safe_to_turn(spin)
  claim b.is_safe_to_turn(spin)

  (a_turned, b_turned) = (a.room.turned(spin), b.room.turned(spin))
  turns_alike(a.room, b.room, spin)
  a_fall_has_one_ending(a_turned, b_turned, a_turned.settled(), b_turned.settled())
}

pub proof fn quarters_alike(a: Scene, b: Scene, a_next: Scene, b_next: Scene, spin: Spin) {
  require a.can_work_out(spin) and b.can_work_out(spin)
  require a.is_like(b) and a_next.is_quarter_after(a, spin) and b_next.is_quarter_after(b, spin)
  claim a_next.is_like(b_next)

  a_fall_has_one_ending(a.room.turned(spin), b.room.turned(spin), a_next.room, b_next.room)
  free_alike(a_next.room, b_next.room)
}
