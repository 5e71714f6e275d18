// The controls that pin a bar.
import icons { Icon }
import widgets/toasts
import ./editor
import ./player
import ./rules/beat
import ./rules/pinning { Bar }

// Returns false, and changes nothing, if the bar can't be pinned at that time.
fn pin(bar: Bar, time: Int) -> Bool {
  pins = pinning.with_pin(editor.show.pins, bar, time) else return false
  editor.change(show => show.pins = copy pins)
  true
}

// `time_stamp` is the event's, as it is for a tap.
pub fn pin_at_playhead(time_stamp: F64) {
  time = player.time_at(time_stamp)
  bar = Bar.of(editor.grid.nearest_bar(time))
    else return toasts.show("Only bars 1 to {beat.max_bars} can be pinned.", kind: :error)
  if not pin(bar, time) {
    toasts.show(pinning.describe_allowed(editor.show.pins, bar), kind: :error)
  } else if not player.has_moved {
    // The moment that the page opens on follows the bars, and the playhead should stay on its pin.
    player.seek(time)
  }
}

pub view PinButton() {
  <button
    data-tip="Pin the nearest bar line to the playhead (D)"
    on.pointerdown={if event.button == 0 { pin_at_playhead(event.time_stamp) }}
    on.click={if event.click_count == 0 { pin_at_playhead(event.time_stamp) }}
  >
    <Icon name={icons.pin}/>"Pin the bar"
  </button>
}
