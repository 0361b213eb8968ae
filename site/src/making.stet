// The state of the room that's in the maker, and the things that a player can do to it.
import extra/undo
import ./blueprint { Blueprint, narrowest }
import ./changes { Objection, Tool, make_change }
import ./design { Design }
import ./grid { Cell }
import ./play
import ./sound
import ./tunes
import ./verdict { judge }

pub var is_open = false
pub var design = Design(Blueprint.empty(narrowest), :teddy)
var history = undo.History<Design>.new(max_steps: Size.max_items())

pub var tool: Tool = :place(:toy_shelf)

// Why the last change was refused.
pub var objection: Objection? = none

// This stands between the design and its verdict, so that a new name or toy needs no new search.
live layout = @design.layout
pub live scene = @layout.build() catch _ { panic("only a room that can be built is opened") }
pub live verdict = judge(@scene)
pub live can_undo = @history.can_undo()

pub fn begin(first: Design) {
  play.clear_stage()
  @history.clear()
  @design = first
  @objection = none
  @is_open = true
  Window.scroll("html", 0, 0)
}

pub fn leave() { @is_open = false }

pub fn choose(chosen: Tool) {
  @tool = chosen
  @objection = none
}

pub fn use_tool(used: Tool, square: Cell) {
  change = make_change(@scene, used, square) catch reason {
    @objection = reason
    sound.play(tunes.refusal)
    return
  }

  revise(Design { ..@design, layout: Blueprint.of(change.end) })
}

fn revise(next: Design) {
  @objection = none
  if next.is_same_as(@design) { return }
  @history.record(@design)
  @design = next
}

pub fn undo_change() {
  @objection = none
  var earlier = copy @design
  @history.undo(edit earlier)
  @design = earlier
}
