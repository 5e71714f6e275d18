// The tempo, which is tapped or typed.
import icons { Icon }
import ./editor
import ./pins { PinButton }
import ./rules/taps { Taps }
import ./rules/units { Hundredths }

// The field holds a float, since a Tempo would show as 92.50 or 120.00.
type TypedTempo = F64
  where 40.0 <= it <= 200.0 and (100.0 * it).round() / 100.0 == it,
    "Choose a tempo from 40 to 200, with up to two decimals."

var taps = Taps()

fn set_tempo(typed: TypedTempo) {
  tempo = Hundredths.from_float(typed, :half_up) else panic("a typed tempo is in range")
  editor.change(show => show.tempo = tempo)
}

// `time_stamp` is the event's, since on a busy page the handler may run well after the tap.
pub fn tap(time_stamp: F64) {
  @taps.add(time_stamp.round().to_int_clamped())
  tempo = @taps.tempo() else return
  editor.change(show => show.tempo = tempo, kind: :part_of("taps from {@taps.times[0]}"))
}

pub view TempoControls() {
  live tempo: TypedTempo = F64(editor.show.tempo)

  <div class="row tempo">
    // A pointer taps as it goes down. A key makes a click that has no count.
    <button
      data-tip="Tap along with your music"
      on.pointerdown={if event.button == 0 { tap(event.time_stamp) }}
      on.click={if event.click_count == 0 { tap(event.time_stamp) }}
    >
      <Icon name={icons.drum}/>"Tap the beat"
    </button>
    <input
      inputmode="decimal"
      aria-label="Beats a minute"
      value={@tempo}
      on.change={set_tempo(value)}
    />
    <span class="muted">"bpm"</span>
    <PinButton/>
  </div>
}
