// The state of the room that's in the maker, and the things that a player can do to it.
import ./aiming
import ./blueprint { Blueprint, narrowest }
import ./changes { Tool, is_allowed, make_change }
import ./design { Design }
import ./edits { Edits }
import ./falling
import ./frame { Frame }
import ./grid { Cell }
import ./levels { Toy }
import ./motion { wants_motion }
import ./saved
import ./sound
import ./tunes
import ./verdict { judge }

pub var is_open = false
pub var id = ""
pub var edits = Edits(Design(Blueprint.empty(narrowest), :teddy))

pub live design = @edits.design

// This stands between the design and its verdict, so that a new name or toy needs no new search.
live layout = @design.layout
pub live scene = @layout.start()
pub live verdict = judge(@scene)
pub live is_draft = @verdict is not :par(_)

pub live would_allow = is_allowed(@scene, aiming.tool, aiming.square)

// Each change keeps the whole design, so a maker that showed any other would write over changes.
tested claim if @is_open and saved.design_of(@id) is some(kept) { kept == @design }

// This tab's own changes are kept as they're made, so any other design is another tab's.
task follow_other_tabs {
  run while @is_open
  restart on saved.design_of(@id)

  kept = saved.design_of(@id) else return
  if kept == @design { return }
  clear_board()
  @edits = Edits(kept, is_from_elsewhere: true)
}

// opening.stet decides when the maker is entered and left.
pub fn enter(room_id: Str, first: Design) {
  falling.stop()
  aiming.reset()
  @id = room_id
  @edits = Edits(first)
  @is_open = true
}

pub fn leave() { @is_open = false }

// The focus goes along, so the next key is for the same square.
pub fn use_tool(tool: Tool, square: Cell) {
  aiming.bring_focus(square)
  change = make_change(@scene, tool, square) catch reason {
    aiming.refuse(reason)
    sound.play(tunes.refusal)
    return
  }

  change_design(Design { ..@design, layout: Blueprint.of(change.end) })
  if wants_motion() { falling.play_out(change) }
}

pub fn choose_toy(toy: Toy) { change_design(Design { ..@design, toy }) }

fn change_design(next: Design) {
  clear_board()
  if @edits.change_to(next) { save() }
}

pub fn type_name(text: Str) {
  @edits.type_name(text)
  save()
}

pub fn finish_typing() { @edits.finish_typing() }

pub fn undo_change() {
  if not @edits.can_undo() { return }
  clear_board()
  @edits.undo()
  save()
}

pub fn save() { saved.keep_room(@id, @design, @verdict.to_par()) }

// Takes away whatever is shown over the room, which is about to change.
fn clear_board() {
  falling.stop()
  aiming.clear()
}

pub fn frame() -> Frame { falling.frame() else Frame.still(@scene) }
