// The tempo, which is tapped or typed.
import icons { Icon }
import ./editor
import ./rules/beat { Tempo }
import ./rules/taps { Taps }

var taps = Taps()

// `time_stamp` is the event's, since on a busy page the handler may run well after the tap.
pub fn tap(time_stamp: F64) {
  @taps.add(time_stamp.round().to_int_clamped())
  tempo = @taps.tempo() else return
  editor.change(show => show.tempo = tempo, run: "taps from {@taps.times[0]}")
}

pub view TempoControls() {
  live tempo: Tempo = editor.show.tempo

  <div class="row tempo">
    // A pointer taps as it goes down. A key makes a click that has no count.
    <button
      data-tip="Tap along with your music"
      on.pointerdown={if event.button == 0 { tap(event.time_stamp) }}
      on.click={if event.click_count == 0 { tap(event.time_stamp) }}
    >
      <Icon name={icons.drum}/>"Tap the beat"
    </button>
    <input
      inputmode="numeric"
      aria-label="Beats a minute"
      value={@tempo}
      on.change={editor.change(show => show.tempo = value)}
    />
    <span class="muted">"bpm"</span>
  </div>
}
