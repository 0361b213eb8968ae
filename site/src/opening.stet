// Decides which room is open, in play or in the maker. No other file opens a room, or leaves one.
//
// A reload opens the room last played. A room becomes that when it's opened to play or chosen
// again, which is here, and at each run, Undo or Start over, which is play.stet's `keep_change`.
import ./design { Design, Playable }
import ./making
import ./play { InPlay, MadeRoom }
import ./saved

// A tile in the list of rooms.
pub type Listed = built_in(index: Int) | made(id: Text)

// The maker hides the room in play, which stays as it was behind it.
pub live shown: Listed = match (making.is_open, play.room) {
  (true, _) => :made(making.id)
  (false, :made(made)) => :made(made.id)
  (false, :built_in(index)) => :built_in(index)
}

// Of the 18, the one that this tab last had in play. It stands in for a made room that has gone.
var last_built_in = saved.last_level_index()

// What a reload opens.
pub fn resume() {
  if saved.last_made_id() is some(id) { return open(as_kept(id)) }

  // This was read as the page loaded, so saving it again could replace another tab's later room.
  play.enter(:built_in(@last_built_in))
}

// Brings a room into play, with the try that's kept for it.
pub fn open(room: InPlay) {
  if room is :built_in(index) { @last_built_in = index }
  making.leave()
  play.enter(room)
  play.remember_room()
  scroll_to_top()
}

// The room that's in play is left alone, unless it's won or another tab has changed its try.
pub fn choose(room: InPlay) {
  if room == play.room and play.is_as_kept() { return_to_play() } else { open(room) }
}

// A draft can't be played, so it opens in the maker.
pub fn choose_made(id: Str, design: Design) {
  room = Playable(design) catch _ { return open_in_maker(id, design) }
  choose(:made(MadeRoom { id, room }))
}

// A room from a link is added to My rooms, unless it's there already.
pub fn open_shared(room: Playable) {
  known = saved.my_rooms.first_where(mine => mine.design.is_same_as(room.design))?.id
  id = known else saved.new_room_id()
  if known is none { saved.keep_room(id, room.design, room.level.par) }
  open(:made(MadeRoom { id, room }))
}

pub fn play_from_maker() {
  room = Playable(making.design) catch _ { return }
  open(:made(MadeRoom { id: making.id, room }))
}

// The room that's in the maker already is left as it is, with its Undo.
pub fn open_in_maker(id: Str, design: Design) {
  if making.is_open and making.id == id { return }
  play.clear_stage()
  making.enter(id, design)
  scroll_to_top()
}

// Another tab may have changed the room since it was opened to play.
pub fn edit_from_play(made: MadeRoom) {
  open_in_maker(made.id, saved.design_of(made.id) else made.room.design)
}

pub fn begin(design: Design) {
  open_in_maker(saved.new_room_id(), design)
  making.save()
}

pub fn delete(id: Str) {
  saved.forget_room(id)

  // Whichever room then comes into play is the last played, so none is opened behind the maker.
  if @shown != :made(id) { return }

  // A made room that was behind the maker may have been edited or deleted since it was opened.
  if play.room is :made(made) { open(as_kept(made.id)) } else { return_to_play() }
}

// If the made room has been deleted, or has become a draft, this is one of the 18.
fn as_kept(id: Str) -> InPlay {
  design = saved.design_of(id) else return :built_in(@last_built_in)
  room = Playable(design) catch _ { return :built_in(@last_built_in) }
  :made(MadeRoom { id, room })
}

fn return_to_play() {
  making.leave()
  play.remember_room()
}

fn scroll_to_top() { Window.scroll("html", 0, 0) }
