// A design as it's being edited: what Undo can bring back, and the name that's being typed.
import extra/undo
import ./design { Design, Name }

pub type Edits {
  pub readonly design: Design,
  // What's in the name's field, which may not be a name.
  pub readonly typed_name: Text,
  // Whether the design is still as another tab changed it.
  pub readonly is_from_elsewhere: Bool,
  history: undo.History<Design>,
  before_typing: Design? = none,
}

// There's nothing from before for Undo, or a refused name, to bring back.
pub fn Edits.new(design: Design, is_from_elsewhere: Bool = false) -> Edits {
  history = undo.History<Design>.new(max_steps: Size.max_items())
  Edits { design, typed_name: design.name, is_from_elsewhere, history }
}

// Makes one step for Undo, after any typing's. Returns false if the room would be the same.
pub fn Edits.change_to(edit self, next: Design) -> Bool {
  @finish_typing()
  if next.is_same_as(@design) { return false }
  @history.record(@design)
  @set_design(next)
  true
}

// Each key changes the design at once, but they all make one step for Undo.
pub fn Edits.type_name(edit self, text: Str) {
  before = @before_typing else @design
  @before_typing = before
  @typed_name = text
  @set_design(Design { ..@design, name: Name.of(text) else before.name })
}

pub fn Edits.finish_typing(edit self) {
  before = @before_typing.take() else return
  if before != @design { @history.record(before) }
}

pub fn Edits.can_undo(self) -> Bool {
  @history.can_undo() or (@before_typing is some(before) and before != @design)
}

pub fn Edits.undo(edit self) {
  @finish_typing()
  var earlier = copy @design
  @history.undo(edit earlier)
  @typed_name = earlier.name
  @set_design(earlier)
}

fn Edits.set_design(edit self, take next: Design) {
  if next != @design { @is_from_elsewhere = false }
  @design = next
}
