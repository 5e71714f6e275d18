// The row that marks each pin, and gives the tempo of the stretch that starts there.
import page
import ../editor
import ../pins
import ../rules/pinning { Pin }
import ../rules/units { Hundredths }
import ./hold
import ./scale

// `x` and `time` are the pointer's and the pin's at the press.
data Grip { pointer: Int, x: F64, time: Int }

fn x_in_row(event: PointerEvent) -> F64 {
  event.client_x - (page.rect("#pins") else panic("a pin is in the row")).x
}

pub view PinRow() {
  <div id="pins" tabindex="-1">
    for position, pin in editor.show.pins {
      <Mark pin={pin} tempo={editor.grid.tempo_from(position)}/>
    }
  </div>
}

view Mark(pin: Pin, tempo: Hundredths) {
  var grip: Grip? = none
  var was_dragged = false

  // A press that's canceled is neither a drag nor a click, even if the button is still down.
  task follow_hold {
    run while @grip is some(held) and not hold.is_by(held.pointer)

    (@grip, @was_dragged) = (none, true)
  }

  fn grab(event: PointerEvent) {
    if event.button != 0 { return }
    hold.begin(event)
    (@grip, @was_dragged) = (Grip { pointer: event.id, x: x_in_row(event), time: pin.time }, false)
  }

  fn drag(event: PointerEvent) {
    held = @grip else return
    distance = x_in_row(event) - held.x

    // A change in another tab may have dropped the draft since the last move.
    is_dragging = if @was_dragged { editor.has_draft } else { distance.abs() >= hold.slack }
    if held.pointer != event.id or not is_dragging { return }
    @was_dragged = true
    time = held.time + scale.time_at(distance)
    editor.preview(show => show.pins = pinning.with_pin_near(show.pins, pin.bar, time))
  }

  fn let_go(event: PointerEvent, is_kept: Bool) {
    if @grip?.pointer != event.id { return }
    @grip = none
    if is_kept { editor.commit() } else { editor.cancel() }
  }

  // The page's own Delete is for the selected cue.
  fn press(event: KeyEvent) {
    if event.key is not "Delete" | "Backspace" { return }
    event.stop_propagation()
    hold.cancel()
    pins.remove(pin.bar)
  }

  <button
    class="plain pin"
    aria-label={pin.describe()}
    data-tip={pin.describe()}
    style.left="{scale.x_of(pin.time)}px"
    on.pointerdown={grab(event)}
    on.pointermove={drag(event)}
    on.pointerup={let_go(event, true)}
    on.pointercancel={let_go(event, false)}
    on.click={if event.click_count == 0 or not @was_dragged { pins.open_form(pin) }}
    on.keydown={press(event)}
  ></button>
  <span class="stretch" style.left="{scale.x_of(pin.time)}px">"{F64(tempo)} bpm"</span>
}
