// A room that a player has made, and the one way in which it can come to be played.
import json { Json }
import ./blueprint { Blueprint, Flaw }
import ./levels { Decor, Level, Toy }
import ./scene { Scene }
import ./verdict { Verdict, is_par, judge }

pub const longest_name = 30

pub type Name = Text where it.char_count() <= longest_name and not it.is_blank()

// It may be a draft.
pub data Design { name: Name, toy: Toy, layout: Blueprint }
Design is Json

pub fn Design.new(layout: Blueprint, toy: Toy) -> Design { Design { name: "My room", toy, layout } }

// The order of placing makes no difference.
pub fn Design.is_same_as(self, other: Design) -> Bool {
  @name == other.name and @toy == other.toy and @layout.key() == other.layout.key()
}

// The wallpaper goes with the toy.
table hue_for(toy: Toy) -> Int {
  :teddy  => 42
  :duck   => 190
  :rocket => 140
  :rabbit => 345
  :boat   => 215
  :robot  => 265
}

pub fn Design.decor(self) -> Decor { Decor { toy: @toy, hue: hue_for(@toy), window: -1.0 } }

// This takes the caller's word for the start and the par, so it's only for showing.
pub fn Design.to_level(self, start: Scene, par: Int) -> Level {
  Decor { toy, hue, window } = @decor()
  Level { name: @name, toy, par, hue, window, tip: "", start, layout_key: @layout.key() }
}

// However it arrived, it starts as it was designed, and its par is the fewest runs that win it.
pub type Playable { pub readonly design: Design, pub readonly level: Level }
  claim @design.layout.shows(@level.start) and is_par(@level.start, @level.par)
  claim @level.name == @design.name and @level.toy == @design.toy
  // Its try and stars go by its layout, and can't be taken for those of one of the 18.
  claim @level.layout_key == @design.layout.key()

pub type Unplayable = flawed(Flaw) | draft(Verdict)

pub fn Playable.new(design: Design) -> Playable fails Unplayable {
  claim if succeeds {
    result.design == design and judge(result.level.start) == :par(result.level.par)
  }

  start = design.layout.build() catch flaw { fail :flawed(flaw) }
  verdict = judge(start)
  :par(par) = verdict else fail :draft(verdict)
  Playable { design, level: design.to_level(start, par) }
}
