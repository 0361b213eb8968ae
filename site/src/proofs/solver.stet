// Why the search misses no way to the toy.
part of solver

spec fn is_waiting(routes: [Route], scene: Scene) -> Bool {
  any route in routes { scene.is_like(route.scene) }
}

spec fn all_lead_from(start: Scene, routes: [Route], depth: Int) -> Bool {
  every route in routes {
    route.moves.size == depth and scene_after(start, route.moves) == route.scene
  }
}

// The move is refused, or else leads without the toy to a scene that has been seen.
spec fn is_no_news(seen: SceneSet, scene: Scene, move: Move) -> Bool {
  if accepted_run(scene, move) is some(taken) {
    not taken.gets_toy() and seen.has(taken.end())
  } else {
    true
  }
}

// That's true of every move, in each scene that's like this one.
spec fn are_explored(seen: SceneSet, sample: Scene) -> Bool {
  every scene: Scene {
    every move: Move {
      if scene.is_like(sample) { is_no_news(seen, scene, move) }
    }
  }
}

spec fn are_explored_up_to(seen: SceneSet, sample: Scene, column: Int) -> Bool {
  every scene: Scene {
    every move: Move {
      if scene.is_like(sample) and 0 <= sample.child.x + move.count * move.way.step < column {
        is_no_news(seen, scene, move)
      }
    }
  }
}

// It has forgotten nothing, and all that it has seen since is waiting.
spec fn Search.grew_from(self, before: Search) -> Bool {
  (every scene: Scene {
    if before.seen.has(scene) { @seen.has(scene) }
  })
    and (every route in before.waiting { @waiting.has(route) })
    and every scene: Scene {
      if @seen.has(scene) { before.seen.has(scene) or is_waiting(@waiting, scene) }
    }
}

// Each scene that has been seen is waiting, or has had all of its moves tried.
spec fn Search.has_lost_nothing(self) -> Bool {
  every scene: Scene {
    every move: Move {
      if @seen.has(scene) {
        is_waiting(@waiting, scene) or is_no_news(@seen, scene, move)
      }
    }
  }
}

// No list of up to `depth` moves wins, or leads to a scene that hasn't been seen.
spec fn has_searched(seen: SceneSet, start: Scene, depth: Int) -> Bool {
  seen.has(start) and every attempt: Attempt {
    if attempt.moves.size <= depth { is_covered(seen, start, attempt.moves) }
  }
}

spec fn is_covered(seen: SceneSet, start: Scene, moves: [Move]) -> Bool {
  not wins(start, moves)
    and if scene_after(start, moves) is some(scene) { seen.has(scene) } else { true }
}

proof fn stands_for_all_alike(sample: Scene, move: Move, tried: Run) {
  require plan(sample, move) returns _ and plan(sample, move) == tried
  claim if tried.refusal is none { accepted_run(sample, move) == tried }
  claim every scene: Scene {
    if scene.is_like(sample) and accepted_run(scene, move) is some(taken) {
      tried.refusal is none
        and taken.end().is_like(tried.end())
        and taken.gets_toy() == tried.gets_toy()
    }
  } by {
    if accepted_run(scene, move) is some(other) { runs_alike(scene, sample, move, other, tried) }
  }
}

proof fn one_more_column(
  before: SceneSet,
  after: SceneSet,
  sample: Scene,
  move: Move,
  tried: Run,
  column: Int,
) {
  require plan(sample, move) returns _ and plan(sample, move) == tried and not tried.gets_toy()
  require column == sample.child.x + move.count * move.way.step
  require are_explored_up_to(before, sample, column) and after.has(tried.end())
  require every scene: Scene {
    if before.has(scene) { after.has(scene) }
  }

  claim are_explored_up_to(after, sample, column + 1)

  stands_for_all_alike(sample, move, tried)
  has_all_alike(after, tried.end())
}

proof fn lands_inside(scene: Scene, move: Move) {
  claim if accepted_run(scene, move) is not none {
    0 <= scene.child.x + move.count * move.way.step < scene.room.size
  }
}

proof fn every_move_has_a_column(seen: SceneSet, sample: Scene) {
  require are_explored_up_to(seen, sample, sample.room.size)
  claim are_explored(seen, sample)

  prove every scene: Scene {
    every move: Move {
      if scene.is_like(sample) { is_no_news(seen, scene, move) }
    }
  } by {
    lands_inside(scene, move)
  }
}

proof fn one_run_deeper(before: Search, after: Search, start: Scene, depth: Int) {
  require has_searched(before.seen, start, depth) and before.has_lost_nothing()
  require after.grew_from(Search { seen: before.seen })
  require every route in before.waiting { are_explored(after.seen, route.scene) }
  claim has_searched(after.seen, start, depth + 1) and after.has_lost_nothing()

  prove every scene: Scene {
    every move: Move {
      if before.seen.has(scene) { is_no_news(after.seen, scene, move) }
    }
  }
}

// Once nothing is waiting, no number of moves can leave the scenes that have been seen.
proof fn no_way_out(search: Search, start: Scene, moves: [Move]) {
  require search.seen.has(start) and search.waiting.is_empty() and search.has_lost_nothing()
  claim is_covered(search.seen, start, moves)

  if moves.size > 0 { no_way_out(search, start, moves[..moves.size - 1]) }
}

proof fn nothing_wins(search: Search, start: Scene) {
  require search.seen.has(start) and search.waiting.is_empty() and search.has_lost_nothing()
  claim every attempt: Attempt { not wins(start, attempt.moves) } by {
    no_way_out(search, start, attempt.moves)
  }
}
