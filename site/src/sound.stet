// Plays the score while the show plays.
import icons { Icon }
import ./editor
import ./music
import ./player
import ./rules/score
import ./speaker

// Notes are handed to the browser this far ahead, so that a slow frame doesn't make one late.
const lookahead_ms = 150

live notes = score.notes(editor.show, music.end)

task accompany {
  run while player.is_playing and speaker.is_on and speaker.has_notes
  restart on player.jump_count

  var from: Int = player.time
  loop {
    // Music doesn't wait for a busy or hidden page, so the notes that it has passed are dropped.
    if speaker.time_sent() is some(sent) { from = max(from, sent) }
    until = now() + lookahead_ms
    for note in @notes.filter(it => from <= it.time < until) {
      speaker.ring(note, note.time - now())
    }

    from = until
    _ = await Window.next_frame()
  }
}

fn now() -> Int { speaker.time_sent() else player.time }

pub view SoundButtons() {
  <button
    class="ghost icon"
    aria-label="Sound"
    data-tip="Sound"
    aria-pressed={speaker.is_on}
    on.click={speaker.toggle()}
  >
    if speaker.is_on { <Icon name={icons.volume_2}/> } else { <Icon name={icons.volume_x}/> }
  </button>
  <button
    class="ghost icon"
    aria-label="Ticks and chimes"
    data-tip="Ticks and chimes"
    aria-pressed={speaker.has_notes}
    on.click={speaker.toggle_notes()}
  >
    if speaker.has_notes { <Icon name={icons.bell}/> } else { <Icon name={icons.bell_off}/> }
  </button>
}
