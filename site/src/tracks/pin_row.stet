// The row that marks each pin, and gives the tempo of the stretch that starts there.
import ../editor
import ../pins
import ../rules/pinning { Pin }
import ../rules/units { Hundredths }
import ./scale

pub view PinRow() {
  <div id="pins" tabindex="-1">
    for position, pin in editor.show.pins {
      <Mark pin={pin} tempo={editor.grid.tempo_from(position)}/>
    }
  </div>
}

view Mark(pin: Pin, tempo: Hundredths) {
  // The page's own Delete is for the selected cue.
  fn press(event: KeyEvent) {
    if event.key is not "Delete" | "Backspace" { return }
    event.stop_propagation()
    pins.remove(pin.bar)
  }

  <button
    class="plain pin"
    aria-label={pin.describe()}
    data-tip={pin.describe()}
    style.left="{scale.x_of(pin.time)}px"
    on.click={pins.open_form(pin)}
    on.keydown={press(event)}
  ></button>
  <span class="stretch" style.left="{scale.x_of(pin.time)}px">"{F64(tempo)} bpm"</span>
}
