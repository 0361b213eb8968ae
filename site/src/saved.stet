// What the browser remembers between visits.
import storage
import ./levels { Level, levels }
import ./scores { Scores }

// This area outlasts a browser that's killed.
live scores_slot = storage.slot("wins", Scores {}, area: :unsent)

// Earlier versions saved their scores here. They're read where they are, since copying them as the
// page opens could write over scores that have yet to come back from a crash.
live earlier_scores_slot = storage.slot("scores", Scores {})
live room_slot = storage.slot("room", "")

pub live best = @scores_slot.value.merged(@earlier_scores_slot.value)
pub live total_stars = levels.sum(level => @best.stars(level))

pub fn record_win(level: Level, runs: Int) {
  @scores_slot.change(it => it.record(level.name, runs))
}

pub fn last_level_index() -> Int {
  levels.find_where(level => level.name == @room_slot.value) else 0
}

pub fn remember_level(level: Level) { @room_slot.set(level.name) }
