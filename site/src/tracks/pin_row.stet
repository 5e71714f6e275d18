// The row that marks each pin, and gives the tempo of the stretch that starts there.
import ../editor
import ../keys
import ../pins
import ../rules/pinning { Pin }
import ../rules/units { Hundredths }
import ./presses { Press, Target }
import ./scale

pub view PinRow() {
  <div id="pins" tabindex="-1">
    for position, pin in editor.show.pins {
      <Mark pin={pin} tempo={editor.grid.tempo_from(position)}/>
    }
  </div>
}

view Mark(pin: Pin, tempo: Hundredths) {
  // The browser sends a click after a drag too, and after a press that a key has ended.
  var was_click = true

  fn is_this_pin(target: Target) -> Bool { target is :pin(held) and held.bar == pin.bar }

  fn own_press(event: PointerEvent) -> Press? {
    press = try presses.of(event)
    if is_this_pin(press.target) { press } else { none }
  }

  // A second finger takes the pin from the first.
  fn grab(event: PointerEvent) {
    if not presses.begin(event) { return }
    presses.loosen(target => is_this_pin(target))
    presses.take_hold(event, :pin(pin))
  }

  fn drag(event: PointerEvent) {
    press = own_press(event) else return
    :pin(held) = press.target else return
    to = presses.follow(event) else return
    time = held.time + scale.time_at(to.x - press.from.x)
    editor.preview(show => show.pins = pinning.with_pin_near(show.pins, pin.bar, time))
  }

  fn let_go(event: PointerEvent) {
    press = own_press(event)
    @was_click = press?.is_drag == false
    if press is not none { editor.commit() }
  }

  // The page's own Delete is for the selected cue.
  fn press_key(event: KeyEvent) {
    if event.key is not "Delete" | "Backspace" { return }
    event.stop_propagation()
    keys.drop_drags()
    pins.remove(pin.bar)
  }

  <button
    class="plain pin"
    aria-label={pin.describe()}
    data-tip={pin.describe()}
    style.left="{scale.x_of(pin.time)}px"
    on.pointerdown={grab(event)}
    on.pointermove={drag(event)}
    on.pointerup={let_go(event)}
    on.pointercancel={if own_press(event) is not none { editor.drop_draft() }}
    on.click={if event.click_count == 0 or @was_click { pins.open_form(pin) }}
    on.keydown={press_key(event)}
  ></button>
  <span class="stretch" style.left="{scale.x_of(pin.time)}px">"{F64(tempo)} bpm"</span>
}
