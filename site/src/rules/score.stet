// What the preview sounds like. There's a tick on each beat, and a chime when each jet is due to
// peak, so that the ear can check what the eye sees.
import ./beat
import ./jet { Time }
import ./show { Show }

pub data Note { time: Int, hertz: F64, volume: F64, seconds: F64 }

// The chimes rise toward the middle of the fountain, on a pentatonic scale, so any of them agree.
const pitches = [261.6, 329.6, 392.0, 440.0, 523.3, 440.0, 392.0, 329.6, 261.6]

// The show's notes, in order.
pub fn notes(show: Show, music_end: Time = 0) -> List<Note> {
  var notes = show.jets().map(jet => Note {
    time: jet.peak,
    hertz: pitches[jet.nozzle],
    volume: 0.08,
    seconds: 1.0 + F64(jet.duration) / 1000.0,
  })

  grid = show.grid()
  for step in 0..show.bar_count(music_end) * beat.steps_per_bar by beat.steps_per_beat {
    hertz = if step % beat.steps_per_bar == 0 { 1568.0 } else { 1046.5 }
    notes.push(Note { time: grid.time_of(step), hertz, volume: 0.06, seconds: 0.05 })
  }

  notes.sorted_by(note => note.time)
}
