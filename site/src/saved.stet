// What the browser remembers between visits.
import json { Json }
import page
import storage
import ./design { Design }
import ./game { Game }
import ./levels { Level, levels }
import ./run { Move }
import ./scores { Scores }

// Only the moves are kept, so the rules always have the last word on where they lead.
data Try { moves: List<Move> }
Try is Json

// The par only marks the room in the list, which would be slow if it checked them all. A room is
// checked again whenever it's opened.
data KeptRoom { design: Design, par: Int? }
KeptRoom is Json

pub data MyRoom { key id: Text, design: Design, par: Int? }

// This area outlasts a browser that's killed.
live scores_slot = storage.slot("wins", Scores {}, area: :unsent)

// Earlier versions saved their scores here. They're read where they are, since copying them as the
// page opens could write over scores that have yet to come back from a crash.
live earlier_scores_slot = storage.slot("scores", Scores {})
live room_slot = storage.slot("room", "")

// These outlast it too. With a record for each room, neither damage nor another tab's save can
// reach from one room's try to the next.
live tries = storage.records<Try>("tries")

// Made rooms have their own stars and tries, by layout, which can't reach those of the 18.
live made_scores_slot = storage.slot("made-wins", Scores {}, area: :unsent)
live made_tries = storage.records<Try>("made-tries")
live made_room_slot = storage.slot<Text?>("made-room", none)
live rooms = storage.records<KeptRoom>("rooms")

// The oldest comes first, and any that can't be read or built is left out.
pub live my_rooms = @rooms.all
  .map((id, kept) => MyRoom { id, design: kept.design, par: kept.par })
  .filter(room => room.design.layout.can_be_built())
  .sorted_by(room => room.id[..])

pub live is_loading = @tries.is_loading or @made_tries.is_loading or @rooms.is_loading
pub live best = @scores_slot.value.merged(@earlier_scores_slot.value)
pub live total_stars = levels.sum(level => @best.stars(level))

pub fn stars(level: Level) -> Int {
  if level.is_made() { @made_scores_slot.value.stars(level) } else { @best.stars(level) }
}

pub fn record_win(level: Level, runs: Int) {
  if level.is_made() {
    @made_scores_slot.change(it => it.record(level.key(), runs))
  } else {
    @scores_slot.change(it => it.record(level.key(), runs))
  }
}

// Of the 18, the one that was last played.
pub fn last_level_index() -> Int {
  levels.find_where(level => level.name == @room_slot.value) else 0
}

// The made room that has been played since then, if one has.
pub fn last_made_id() -> Text? { @made_room_slot.value }

pub fn remember_level(level: Level) {
  @room_slot.set(level.name)
  @made_room_slot.set(none)
}

pub fn remember_made(id: Str) { @made_room_slot.set(id) }

// A room that's won, or hasn't been started, has no try to keep.
pub fn keep_try(level: Level, game: Game) {
  has_try = game.runs > 0 and not game.has_toy
  match (level.is_made(), has_try) {
    (false, true) => @tries.set(level.key(), Try { moves: game.moves })
    (false, false) => @tries.remove(level.key())
    (true, true) => @made_tries.set(level.key(), Try { moves: game.moves })
    (true, false) => @made_tries.remove(level.key())
  }
}

// The room as it was left, or afresh if it has no try that can be resumed.
pub fn game_in(level: Level) -> Game {
  found = if level.is_made() {
    @made_tries.all.get(level.key())
  } else {
    @tries.all.get(level.key())
  }

  kept = found else return Game(level.start)
  Game.resume(level.start, kept.moves) else Game(level.start)
}

// The maker asks after every change, so this doesn't build every room, as `my_rooms` does.
pub fn design_of(id: Str) -> Design? {
  kept = try @rooms.all.get(id)
  if kept.design.layout.can_be_built() { kept.design } else { none }
}

// Ids sort by age, and no other tab will pick the same one.
pub fn new_room_id() -> Text { "{Clock.now().ms().zero_pad(15)}-{page.uuid()}" }

pub fn keep_room(id: Str, design: Design, par: Int?) {
  if @rooms.is_saved { @last_batch = Set() }
  @last_batch.add(id)
  @rooms.set(id, KeptRoom { design, par })
}

pub fn forget_room(id: Str) { @rooms.remove(id) }

// The rooms that this tab last saved, or is still trying to.
var last_batch = Set<Text>()
var outside_changes = 0
live other_tabs = storage.watch("rooms/", on.outside_change: @outside_changes += 1)

// A room that couldn't be saved hides what another tab has saved of it since, and would replace
// that at this tab's next save. So until then, the other tab's changes are read from the disk.
task follow_disk {
  run while @rooms.has_failed

  var heard = @outside_changes
  var before = await rooms_on_disk() else return
  loop {
    await until @outside_changes != heard
    heard = @outside_changes
    now = await rooms_on_disk() else continue
    for id, kept in now {
      if @last_batch.has(id) and kept != before.get(id) { @rooms.set(id, kept) }
    }

    before = now
  }
}

fn rooms_on_disk() -> Map<Text, KeptRoom>? {
  var found = Map<Text, KeptRoom>()
  for (key, file) in try await Storage.files("rooms/") {
    text = await Files.read_text(file) else continue
    found[key["rooms/".size..]] = json.try_decode<KeptRoom>(text) else continue
  }

  found
}
