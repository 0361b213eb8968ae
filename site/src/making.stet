// The state of the room that's in the maker, and the things that a player can do to it.
import ./blueprint { Blueprint, narrowest }
import ./changes { Change, Objection, Tool, is_allowed, make_change }
import ./design { Design }
import ./edits { Edits }
import ./frame { Frame }
import ./grid { Cell }
import ./levels { Toy }
import ./play
import ./saved
import ./show
import ./sound
import ./tunes
import ./verdict { judge }

pub var is_open = false
pub var id = ""
pub var edits = Edits(Design(Blueprint.empty(narrowest), :teddy))

pub var tool: Tool = :place(:toy_shelf)

// The square that the keys act on and go on from, and whether to show what the tool would do there.
pub var cursor = Cell { x: 0, y: 0 }
pub var is_aiming = false

// The pointer can take the cursor away from the focus, but only for as long as it's aiming.
pub var focused: Cell? = none
tested claim if @focused is some(square) and not @is_aiming { @cursor == square }

// The room takes a change all at once, and the page then plays out its fall.
var falling: Change? = none
var seconds_falling = 0.0

// Why the last change was refused.
pub var objection: Objection? = none

pub live design = @edits.design

// This stands between the design and its verdict, so that a new name or toy needs no new search.
live layout = @design.layout
pub live scene = @layout.start()
pub live verdict = judge(@scene)
pub live is_draft = @verdict is not :par(_)

pub live would_allow = is_allowed(@scene, @tool, @cursor)

// Each change keeps the whole design, so a maker that showed any other would write over changes.
tested claim if @is_open and saved.design_of(@id) is some(kept) { kept == @design }

// This tab's own changes are kept as they're made, so any other design is another tab's.
task follow_other_tabs {
  run while @is_open
  restart on saved.design_of(@id)

  kept = saved.design_of(@id) else return
  if kept == @design { return }
  clear_board()
  @edits = Edits(kept, is_from_elsewhere: true)
}

// opening.stet decides when the maker is entered and left.
pub fn enter(room_id: Str, first: Design) {
  clear_board()
  @id = room_id
  @edits = Edits(first)
  @focused = none
  @cursor = Cell { x: 0, y: 0 }
  @is_open = true
}

pub fn leave() { @is_open = false }

pub fn choose(chosen: Tool) {
  @tool = chosen
  @objection = none
}

pub fn aim_at(square: Cell) {
  move_cursor(square)
  @is_aiming = true
}

pub fn stop_aiming() {
  @is_aiming = false
  @cursor = @focused else @cursor
}

pub fn note_focus(square: Cell?) {
  @focused = square
  if square is some(gained) { move_cursor(gained) }
}

fn move_cursor(square: Cell) {
  if square != @cursor { @objection = none }
  @cursor = square
}

fn focus_cursor() {
  @focused = @cursor
  Window.focus("square-{@cursor.x}-{@cursor.y}")
}

pub fn nudge_cursor(right: Int, up: Int) {
  next = Cell { x: @cursor.x + right, y: @cursor.y + up }
  aim_at(if next.is_inside(@scene.room.size) { next } else { @cursor })
  focus_cursor()
}

// The focus goes along, so the next key is for the same square.
pub fn use_tool(used: Tool, square: Cell) {
  @cursor = square
  if @focused != square { focus_cursor() }
  change = make_change(@scene, used, square) catch reason {
    @objection = reason
    sound.play(tunes.refusal)
    return
  }

  change_design(Design { ..@design, layout: Blueprint.of(change.end) })
  if play.wants_motion() { play_out(change) }
}

pub fn choose_toy(toy: Toy) { change_design(Design { ..@design, toy }) }

fn change_design(next: Design) {
  clear_board()
  if @edits.change_to(next) { save() }
}

pub fn type_name(text: Str) {
  @edits.type_name(text)
  save()
}

pub fn finish_typing() { @edits.finish_typing() }

pub fn undo_change() {
  if not @edits.can_undo() { return }
  clear_board()
  @edits.undo()
  save()
}

pub fn save() { saved.keep_room(@id, @design, @verdict.to_par()) }

fn clear_board() {
  play_out.stop()
  @falling = none
  stop_aiming()
  @objection = none
}

action play_out(change: Change) {
  restart if running

  @falling = change
  @seconds_falling = 0.0
  began = await Window.next_frame()
  while @seconds_falling < show.seconds_after(change) {
    now = await Window.next_frame()
    @seconds_falling = (now - began) / 1000.0
  }

  @falling = none
}

pub fn frame() -> Frame {
  change = @falling else return Frame.still(@scene)
  show.frame_after(change, @seconds_falling)
}
