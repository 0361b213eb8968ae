// The notes that go with each thing that happens.
import ./frame { time_to_fall }
import ./run { Run }
import ./show { Beat }

// A note slides from `pitch` to `pitch * slide`. Pitches are in hertz, and times in seconds.
pub data Note { pitch: F64, slide: F64 = 1.0, delay: F64 = 0.0, length: F64 = 0.3 }

// A pentatonic scale, which she climbs as she stores dizziness and comes down as it's spent.
const scale = [392.0, 440.0, 523.3, 587.3, 659.3, 784.0, 880.0, 1046.5]

pub const refusal: List<Note> = [
  Note { pitch: 311.0, length: 0.15 },
  Note { pitch: 247.0, delay: 0.15 },
]

pub const fanfare: List<Note> = [
  Note { pitch: 523.3 },
  Note { pitch: 659.3, delay: 0.12 },
  Note { pitch: 784.0, delay: 0.24 },
  Note { pitch: 1046.5, delay: 0.4, length: 0.9 },
]

pub fn for_beat(run: Run, beat: Beat) -> List<Note> {
  match beat {
    :cartwheel(number) => [Note { pitch: scale[(number - 1) % scale.size], length: 0.45 }]
    :wobble =>
      List.filled_by(3, i => Note { pitch: 1400.0, slide: 1.4, delay: 0.13 * F64(i), length: 0.1 })
    :turn(number) => [
      Note { pitch: scale[(run.move.count - number) % scale.size], slide: 0.5, length: 0.8 },
    ]
    :fall(_) => thuds(show.frame_at(run, beat, 0.0).falls)
  }
}

// Pieces that fall the same distance land together, and share a thud.
fn thuds(falls: [Int]) -> List<Note> {
  var notes = List<Note>()
  for fall in Set.of(falls) {
    if fall > 0 {
      notes.push(Note { pitch: 170.0, slide: 0.3, delay: time_to_fall(fall), length: 0.2 })
    }
  }

  notes
}

expect thuds([0, 2, 2, 5]).map(note => note.delay) == [time_to_fall(2), time_to_fall(5)]
