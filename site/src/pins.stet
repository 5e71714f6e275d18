// The controls that pin a bar, at the playhead or at a typed time, and that remove a pin.
import icons { Icon }
import widgets/floating
import widgets/menus
import widgets/toasts
import ./editor
import ./player
import ./rules/beat
import ./rules/pinning { Bar, Pin }
import ./rules/units { Seconds }

var typed_bar: Bar? = none
var typed_time: Seconds? = none

// Whether the typed pin has been tried and refused.
var is_refused = false

// Returns false, and changes nothing, if the bar can't be pinned at that time.
fn pin(bar: Bar, time: Int) -> Bool {
  pins = pinning.with_pin(editor.show.pins, bar, time) else return false
  editor.change(show => show.pins = copy pins)
  true
}

// `time_stamp` is the event's, as it is for a tap.
pub fn pin_at_playhead(time_stamp: F64) {
  time = player.time_at(time_stamp)
  bar = Bar.of(editor.grid.nearest_bar(time))
    else return toasts.show("Only bars 1 to {beat.max_bars} can be pinned.", kind: :error)
  if not pin(bar, time) {
    toasts.show(pinning.describe_allowed(editor.show.pins, bar), kind: :error)
  } else if not player.has_moved {
    // The moment that the page opens on follows the bars, and the playhead should stay on its pin.
    player.seek(time)
  }
}

pub fn remove(bar: Bar) {
  if bar == 1 { return toasts.show("Bar 1 is always pinned.") }
  editor.change(show => show.pins = pinning.without_pin(show.pins, bar))
}

pub fn open_form(chosen: Pin) {
  (@typed_bar, @typed_time, @is_refused) = (chosen.bar, units.seconds(chosen.time), false)
  menus.open_menu("pin-form")
}

pub view PinButton() {
  <button
    data-tip="Pin the nearest bar line to the playhead (D)"
    on.pointerdown={if event.button == 0 { pin_at_playhead(event.time_stamp) }}
    on.click={if event.click_count == 0 { pin_at_playhead(event.time_stamp) }}
  >
    <Icon name={icons.pin}/>"Pin the bar"
  </button>
}

pub view PinPopover() {
  <menus.Popover
    id="pin-form"
    class="ghost small"
    popup_label="Type or remove a pin"
    placement={floating.Placement { side: :top }}
  >
    view label() { "Pins…" }
    <PinForm/>
  </menus.Popover>
}

view PinForm() {
  live present = editor.show.pins.first_where(it => it.bar == @typed_bar)

  fn submit() {
    (some(bar), some(time)) = (@typed_bar, @typed_time) else return
    @is_refused = not pin(bar, time.units)
  }

  <form on.submit={submit()} on.input={@is_refused = false}>
    <div class="fields">
      <label>"Bar" <input inputmode="numeric" required value={edit @typed_bar}/></label>
      <label>"Time (s)" <input inputmode="decimal" required value={edit @typed_time}/></label>
    </div>
    <p role="status" class.danger={@is_refused}>
      if @is_refused { "Nothing has changed. " }
      if @present is some(it) { "{it.describe()}." <br/> }
      if @typed_bar is some(bar) {
        {pinning.describe_allowed(editor.show.pins, bar)}
      } else {
        "Type a bar from 1 to {beat.max_bars}. You can also drag a pin, or click it to change it here."
      }
    </p>
    <footer>
      <button
        type="button"
        disabled={@present is none or @typed_bar == 1}
        on.click={remove(@typed_bar else return)}
      >
        "Remove pin"
      </button>
      <button class="primary">"Set pin"</button>
    </footer>
  </form>
}
