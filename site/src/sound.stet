// Plays notes through the browser, unless the player has turned sound off.
import browser
import icons { Icon }
import storage
import ./tunes { Note }

live is_on = storage.slot("sound", true)

// A browser only allows sound after a click or a key, so this is made for the first note.
var audio: AudioContext? = none

pub fn play(notes: [Note]) {
  if not @is_on.value { return }
  if @audio is none and window.supports("AudioContext") { @audio = AudioContext() }
  context = @audio else return
  for note in notes { schedule(context, note) }
}

fn schedule(context: AudioContext, note: Note) {
  start = context.current_time + note.delay
  end = start + note.length
  tone = OscillatorNode(context, type: :triangle)
  tone.frequency.set_value_at_time(note.pitch, start)
  tone.frequency.exponential_ramp_to_value_at_time(note.pitch * note.slide, end)

  volume = GainNode(context)
  volume.gain.set_value_at_time(0.16, start)
  volume.gain.exponential_ramp_to_value_at_time(0.001, end)
  tone.connect(volume)
  volume.connect(context.destination)
  tone.start(start)
  tone.stop(end)
}

pub view Switch() {
  <button
    class="icon"
    aria-label="Sound"
    aria-pressed={@is_on.value}
    data-tip="Sound on or off"
    on.click={@is_on.set(not @is_on.value)}
  >
    <Icon name={if @is_on.value { icons.volume_2 } else { icons.volume_x }}/>
  </button>
}
