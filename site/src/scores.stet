// The fewest runs in which a player has solved each room, and the stars that those earn.
import json { Json }
import ./levels { Level }

pub const most_stars = 3

// Rooms go by their keys, so that scores stay with them if they're put in another order.
pub data Scores { fewest_runs: Map<Text, Int> = Map() }
Scores is Json

pub fn Scores.record(edit self, room_key: Str, runs: Int) {
  claim @fewest_runs.get(room_key) == min(runs, (old @fewest_runs).get(room_key) else runs)

  // Playing again never costs anyone a score.
  claim every room, before in old @fewest_runs {
    @fewest_runs.get(room) is some(now) and now <= before
  }

  // Nor does it give them one in a room that they didn't play.
  claim every room: Text {
    room == room_key or @fewest_runs.get(room) == (old @fewest_runs).get(room)
  }

  @fewest_runs[room_key] = min(runs, @fewest_runs.get(room_key) else runs)
}

// Each room's better score, from these or the others.
pub fn Scores.merged(self, others: Scores) -> Scores {
  claim every room: Text {
    result.fewest_runs.get(room) == match (@fewest_runs.get(room), others.fewest_runs.get(room)) {
      (some(ours), some(theirs)) => some(min(ours, theirs))
      (ours, none) => ours
      (none, theirs) => theirs
    }
  }

  var fewest_runs = copy @fewest_runs
  for room_key, runs in others.fewest_runs {
    fewest_runs[room_key] = min(runs, @fewest_runs.get(room_key) else runs)
  }

  Scores { fewest_runs }
}

pub fn Scores.stars(self, level: Level) -> Int {
  claim (result > 0) == @fewest_runs.has(level.key())
  claim result
    == if @fewest_runs.get(level.key()) is some(best) { stars_for(best, level.par) } else { 0 }

  runs = @fewest_runs.get(level.key()) else return 0
  stars_for(runs, level.par)
}

pub fn stars_for(runs: Int, par: Int) -> Int {
  // One star is for winning, one for being within two of par, and one for par.
  claim result == 1 + Int(runs - par <= 2) + Int(runs - par <= 0)

  if runs <= par { most_stars } else if runs <= par + 2 { 2 } else { 1 }
}

expect [4, 5, 6, 7, 99].map(runs => stars_for(runs, 4)) == [3, 2, 2, 1, 1]
