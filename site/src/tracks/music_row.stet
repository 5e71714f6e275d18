// The music's waveform, in line with the tracks.
import ../music
import ../rules/beat
import ../rules/waveform { levels_a_second }
import ./scale

const middle = scale.music_height / 2.0

// It's drawn in pieces, so that the browser paints only those that are in sight.
const levels_a_piece = 10 * levels_a_second

pub view MusicRow() {
  <div id="music">
    if music.playable is some(recording) {
      <Waveform name={recording.name} levels={recording.levels}/>
    } else if music.name is some(name) {
      <p>
        if music.is_missing { "Choose {name} to hear it." } else { "Reading {name}…" }
      </p>
    }
  </div>
}

view Waveform(name: Str, levels: [F64]) {
  // A quiet recording fills the row too.
  loudest = max(levels.max() else 0.0, 0.001)

  <svg role="img" aria-label="The waveform of {name}">
    for first in 0..levels.size by levels_a_piece {
      <path d={outline(levels, first, loudest)}/>
    }
  </svg>
}

// A line for each level, which even in silence is a pixel high.
fn outline(levels: [F64], first: Int, loudest: F64) -> Text {
  width = scale.x_of(1000) / F64(levels_a_second)
  var path = ""
  for i in first..min(first + levels_a_piece, levels.size) {
    x = scale.x_of(beat.lead_in_ms) + (F64(i) + 0.5) * width
    reach = max(0.5, middle * levels[i] / loudest)
    path.add("M{x} {(middle - reach).round_to(1)}v{(2.0 * reach).round_to(1)}")
  }

  path
}
