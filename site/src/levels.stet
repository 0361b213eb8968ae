// The playrooms, in the order that they're played. letters.stet has the key to their pictures.
import json { Json }
import ./letters
import ./scene { Scene }

pub type Toy = teddy | duck | rocket | rabbit | boat | robot
Toy is Json

pub data Level {
  name: Text,
  toy: Toy,
  // The fewest runs that get her to the toy.
  par: Int,
  // The wallpaper's color, in degrees round the color wheel.
  hue: Int,
  // How many squares the window is to the right of the middle.
  window: F64,
  tip: Text,
  start: Scene,
  // Only a room that a player has made has this.
  layout_key: Text? = none,
}

pub fn Level.is_made(self) -> Bool { @layout_key is not none }

// What its try and its stars are kept under.
pub fn Level.key(self) -> Text { @layout_key else @name }

// All that a picture needs besides its frame.
pub data Decor { toy: Toy, hue: Int, window: F64 }

pub fn Level.decor(self) -> Decor { Decor { toy: @toy, hue: @hue, window: @window } }

fn drawn(picture: Str) -> Scene {
  letters.parse(picture) else panic("a level's picture isn't of a scene at rest")
}

pub const levels: List<Level> = [
  Level {
    name: "Three Little Steps",
    toy: :teddy,
    par: 1,
    hue: 42,
    window: -2.0,
    tip: "She can cartwheel up one step at a time. Land her beside the teddy.",
    start: drawn("""
      .......
      .......
      .......
      ....*..
      ...b...
      ..Sc...
      @cSSS..
      """),
  },
  Level {
    name: "Wrong Way First",
    toy: :duck,
    par: 2,
    hue: 190,
    window: -1.0,
    tip: "There are no stairs yet. Go left, and see what a quarter turn builds.",
    start: drawn("""
      ......
      ...*..
      b....#
      c.....
      A.....
      AA@c..
      """),
  },
  Level {
    name: "Over the Sofa",
    toy: :rocket,
    par: 3,
    hue: 140,
    window: 2.0,
    tip: "Cupboards are screwed to the wall. They turn with the room, but never fall.",
    start: drawn("""
      .......
      .......
      ..*....
      .......
      ....c..
      ...#S..
      @bSSSBB
      """),
  },
  Level {
    name: "Mind Your Head",
    toy: :rabbit,
    par: 3,
    hue: 345,
    window: 0.0,
    tip: "Furniture piles up on the side that she's heading for, so don't go too far.",
    start: drawn("""
      .......
      .......
      .#...*.
      .......
      .......
      d...A..
      bc@AAbc
      """),
  },
  Level {
    name: "Cupboard Love",
    toy: :boat,
    par: 3,
    hue: 215,
    window: 1.0,
    tip: "Two short runs turn the room as far as one long one, but cross different ground.",
    start: drawn("""
      .......
      .......
      ..*...b
      ....b.c
      ....##c
      ......S
      @...SSS
      """),
  },
  Level {
    name: "Top Drawer",
    toy: :robot,
    par: 4,
    hue: 22,
    window: -2.4,
    tip: "The dresser is too tall whichever way up it is, so it needs a step of its own.",
    start: drawn("""
      .......
      ..b..c.
      ..K..*.
      ..K....
      c.#....
      DD.....
      DD....@
      """),
  },
  Level {
    name: "Sleepover",
    toy: :teddy,
    par: 4,
    hue: 265,
    window: -1.0,
    tip: "A mattress is a wall on its end, and a bridge on its side.",
    start: drawn("""
      ........
      ........
      d.....*.
      c.......
      #.......
      ........
      .b...A..
      MMM@AAbc
      """),
  },
  Level {
    name: "Bare Necessities",
    toy: :rocket,
    par: 4,
    hue: 5,
    window: -2.0,
    tip: "There are only four things to climb, so the cupboards will have to help.",
    start: drawn("""
      .......
      ....c..
      ....*..
      ......#
      .......
      ...#.K.
      d.@..Kb
      """),
  },
  Level {
    name: "Moving Day",
    toy: :duck,
    par: 4,
    hue: 90,
    window: 2.0,
    tip: "Every fourth column brings the room back the same way up.",
    start: drawn("""
      .........
      .........
      .##......
      .*.......
      .........
      .....#K..
      ...cb.K..
      ...Ac.S.d
      @.AASSS.b
      """),
  },
  Level {
    name: "There and Back",
    toy: :rabbit,
    par: 5,
    hue: 170,
    window: -2.0,
    tip: "Turning the room back doesn't put the furniture back.",
    start: drawn("""
      .......
      .......
      ....*.c
      ......#
      .#..c..
      ....S..
      .b@.SSS
      """),
  },
  Level {
    name: "Story Time",
    toy: :teddy,
    par: 5,
    hue: 235,
    window: -2.0,
    tip: "She can drop from any height, so a run may go over a pile as well as up it.",
    start: drawn("""
      ........
      ........
      ......*.
      ........
      ..#.....
      ...#b...
      .K..bA..
      cK..AAc@
      """),
  },
  Level {
    name: "Leaning Tower",
    toy: :boat,
    par: 5,
    hue: 50,
    window: -2.7,
    tip: "What's stacked against the wall now will be spread out after a turn.",
    start: drawn("""
      ........
      ........
      ...b..*.
      ..##d..c
      ....#..K
      .......K
      .......S
      cb@..SSS
      """),
  },
  Level {
    name: "Pillow Fight",
    toy: :duck,
    par: 5,
    hue: 330,
    window: 2.0,
    tip: "Small things settle into stairs by themselves. Big things get in the way.",
    start: drawn("""
      .........
      .........
      .c.......
      .*.......
      #........
      .........
      .....#...
      bd....S.b
      MMMcc@SSS
      """),
  },
  Level {
    name: "Round the World",
    toy: :robot,
    par: 6,
    hue: 200,
    window: -2.5,
    tip: "Decide which way up the room should end, and work backward.",
    start: drawn("""
      ........
      ......c#
      ......*.
      ..##....
      ........
      ........
      ....A..d
      .c@bAABB
      """),
  },
  Level {
    name: "Topsy-Turvy",
    toy: :rabbit,
    par: 6,
    hue: 120,
    window: 0.5,
    tip: "The toy's shelf catches furniture, just as a cupboard does.",
    start: drawn("""
      ........
      ........
      .*.....c
      .......#
      ........
      .....#..
      ..Sc...d
      cbSSS@.b
      """),
  },
  Level {
    name: "The Long Way",
    toy: :boat,
    par: 6,
    hue: 28,
    window: 0.0,
    tip: "A run that seems to lead away from the toy may be fetching a step.",
    start: drawn("""
      .........
      ..#......
      ......#..
      .......*.
      .........
      .........
      ...#.....
      cA...S.bc
      AAc@bSSSd
      """),
  },
  Level {
    name: "Floor Routine",
    toy: :rocket,
    par: 6,
    hue: 310,
    window: 3.0,
    tip: "Long runs, and plenty of them. Stick the landing!",
    start: drawn("""
      .........
      .........
      ..c..b...
      ..*..#...
      .........
      .....#...
      ....#...c
      .bA.....S
      dAAc.@SSS
      """),
  },
  Level {
    name: "Perfect Ten",
    toy: :robot,
    par: 7,
    hue: 255,
    window: 0.0,
    tip: "Seven runs, and not one to spare.",
    start: drawn("""
      ........
      ..#.....
      .....*..
      ........
      ..#.....
      d..#....
      cA......
      AAc.bBB@
      """),
  },
]
