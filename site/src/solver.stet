// Finds the fewest runs that get her to the toy, for hints and for checking each room's par.
import ./layout
import ./run { Move, move_to, plan }
import ./scene { Scene }

// Searches breadth first. Returns none if the toy can't be reached from here at all.
// The page waits for this, so levels.tests limits how many scenes a room may have.
pub fn shortest_solution(start: Scene) -> List<Move>? {
  var seen = Set<Text>(), waiting = Deque<(Scene, List<Move>)>()
  seen.add(layout.print(start))
  waiting.push_back((start, []))
  loop {
    (scene, moves) = try waiting.pop_front()
    for column in 0..scene.room.size {
      move = move_to(scene, column) else continue
      tried = plan(scene, move)
      if tried.refusal is not none { continue }
      if tried.gets_toy() { return moves + [move] }

      // Scenes that look the same play the same, even if two cushions have swapped places.
      picture = layout.print(tried.end())
      if seen.has(picture) { continue }
      seen.add(picture)
      waiting.push_back((tried.end(), moves + [move]))
    }
  }
}
