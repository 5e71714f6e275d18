// Plays the score while the show plays.
import browser
import icons { Icon }
import ./editor
import ./music
import ./player
import ./rules/score { Note }

// Notes are handed to the browser this far ahead, so that a slow frame doesn't make one late.
const lookahead_ms = 150

var is_on = true

// A browser allows sound only after a click or a key press, so this is made for the first note.
var audio: AudioContext? = none

live notes = score.notes(editor.show, music.end)

task accompany {
  run while player.is_playing and @is_on
  restart on player.jump_count

  var from: Int = player.time
  loop {
    until = player.time + lookahead_ms
    for note in @notes.filter(it => from <= it.time < until) { ring(note, note.time - player.time) }
    from = until
    _ = await Window.next_frame()
  }
}

pub fn context() -> AudioContext? {
  if @audio is none and window.supports("AudioContext") { @audio = AudioContext() }
  @audio
}

fn ring(note: Note, delay_ms: Int) {
  context = context() else return
  start = context.current_time + F64(max(0, delay_ms)) / 1000.0
  tone = OscillatorNode(context, frequency: note.hertz, type: :triangle)
  volume = GainNode(context)
  volume.gain.set_value_at_time(0, start)
  volume.gain.linear_ramp_to_value_at_time(note.volume, start + 0.005)
  volume.gain.exponential_ramp_to_value_at_time(0.001, start + note.seconds)
  tone.connect(volume)
  volume.connect(context.destination)
  tone.start(start)
  tone.stop(start + note.seconds)
}

pub view SoundButton() {
  <button
    class="ghost icon"
    aria-label="Sound"
    data-tip="Sound"
    aria-pressed={@is_on}
    on.click={@is_on = not @is_on}
  >
    if @is_on { <Icon name={icons.volume_2}/> } else { <Icon name={icons.volume_x}/> }
  </button>
}
