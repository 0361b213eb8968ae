// What the browser remembers between visits.
import json { Json }
import page
import storage
import ./design { Design }
import ./game { Game }
import ./levels { Level, levels }
import ./run { Move }
import ./scores { Scores }
import ./yielding

// Only the moves are kept, so the rules always have the last word on where they lead.
data Try { moves: List<Move> }
Try is Json

// The par only marks the room in the list, which would be slow if it checked them all. A room is
// checked again whenever it's opened.
data KeptRoom { design: Design, par: Int? }
KeptRoom is Json

pub data MyRoom { key id: Text, design: Design, par: Int? }

// What a ledger has for one room, and what can be written in it.
data Account { stars: Int, current_try: Try? }
type Entry = win(runs: Int) | new_try(Try) | no_try

// The stars and tries of one set of rooms. With a record for each try, neither damage nor another
// tab's save can reach from one room's to the next.
helper ledger(wins: storage.slot<Scores>, tries: storage.records<Try>, earlier_wins: Scores) {
  live best = wins.value.merged(earlier_wins)

  pub fn look_up(level: Level) -> Account {
    Account { stars: @best.stars(level), current_try: tries.all.get(level.key()) }
  }

  pub fn write(level: Level, entry: Entry) {
    match entry {
      :win(runs) => wins.change(it => it.record(level.key(), runs))
      :new_try(kept) => tries.set(level.key(), kept)
      :no_try => tries.remove(level.key())
    }
  }
}

// Records, and slots in this area, outlast a browser that's killed.
live wins = storage.slot("wins", Scores {}, area: :unsent)
live tries = storage.records<Try>("tries")

// Earlier versions saved their scores here. They're read where they are, since copying them as the
// page opens could write over scores that have yet to come back from a crash.
live earlier_wins = storage.slot("scores", Scores {})
live built_in = ledger(@wins, @tries, @earlier_wins.value)

// Made rooms have their own stars and tries, by layout, which can't reach those of the 18.
live made_wins = storage.slot("made-wins", Scores {}, area: :unsent)
live made_tries = storage.records<Try>("made-tries")
live made = ledger(@made_wins, @made_tries, Scores {})

// A helper can't be kept in a local or returned, so reading and writing each choose their ledger.
fn look_up(level: Level) -> Account {
  if level.is_made() { @made.look_up(level) } else { @built_in.look_up(level) }
}

fn write(level: Level, entry: Entry) {
  if level.is_made() { @made.write(level, entry) } else { @built_in.write(level, entry) }
}

pub fn stars(level: Level) -> Int { look_up(level).stars }

pub live total_stars = levels.sum(level => stars(level))

pub fn record_win(level: Level, runs: Int) { write(level, :win(runs)) }

// A room that's won, or hasn't been started, has no try to keep.
pub fn keep_try(level: Level, game: Game) {
  has_try = game.runs > 0 and not game.has_toy
  write(level, if has_try { :new_try(Try { moves: game.moves }) } else { :no_try })
}

// The room as it was left, or afresh if it has no try that can be resumed.
pub fn game_in(level: Level) -> Game {
  kept = look_up(level).current_try else return Game(level.start)
  Game.resume(level.start, kept.moves) else Game(level.start)
}

live room_slot = storage.slot("room", "")
live made_room_slot = storage.slot<Text?>("made-room", none)

// Of the 18, the one that was last played.
pub fn last_level_index() -> Int {
  levels.find_where(level => level.name == @room_slot.value) else 0
}

// The made room that has been played since then, if one has.
pub fn last_made_id() -> Text? { @made_room_slot.value }

pub fn remember_level(level: Level) {
  @room_slot.set(level.name)
  @made_room_slot.set(none)
}

pub fn remember_made(id: Str) { @made_room_slot.set(id) }

const rooms_name = "rooms"
live rooms = storage.records<KeptRoom>(rooms_name)
live rooms_writer = yielding.writer(@rooms, rooms_name)

pub live is_loading = @tries.is_loading or @made_tries.is_loading or @rooms.is_loading

// The oldest comes first.
pub live my_rooms = @rooms.all.keys().filter_map(id => my_room(id)).sorted_by(room => room.id[..])

// The maker asks after every change, so this doesn't build every room, as `my_rooms` does.
pub fn design_of(id: Str) -> Design? { my_room(id)?.design }

// A room that can't be read or built is left out.
fn my_room(id: Str) -> MyRoom? {
  kept = try @rooms.all.get(id)
  if not kept.design.layout.can_be_built() { return none }
  MyRoom { id, design: kept.design, par: kept.par }
}

// Ids sort by age, and no other tab will pick the same one.
pub fn new_room_id() -> Text { "{Clock.now().ms().zero_pad(15)}-{page.uuid()}" }

pub fn keep_room(id: Str, design: Design, par: Int?) {
  @rooms_writer.set(id, KeptRoom { design, par })
}

pub fn forget_room(id: Str) { @rooms.remove(id) }
