// The row that marks each pin, and gives the tempo of the stretch that starts there.
import ../editor
import ../rules/pinning { Pin }
import ../rules/units { Hundredths }
import ./scale

pub view PinRow() {
  <div id="pins">
    for position, pin in editor.show.pins {
      <Mark pin={pin} tempo={editor.grid.tempo_from(position)}/>
    }
  </div>
}

view Mark(pin: Pin, tempo: Hundredths) {
  name = "Bar {pin.bar} is pinned at {units.seconds(pin.time)} s"

  <button
    class="plain pin"
    aria-label={name}
    data-tip={name}
    style.left="{scale.x_of(pin.time)}px"
  ></button>
  <span class="stretch" style.left="{scale.x_of(pin.time)}px">"{F64(tempo)} bpm"</span>
}
