// The preview of the fountain at the playhead.
import browser
import ./editor
import ./player
import ./rules/spray
import ./rules/units
import ./scene/camera { Camera }
import ./scene/grounds
import ./scene/jets
import ./scene/targets

pub view Stage() {
  var camera = Camera { width: 0.0, height: 0.0 }

  fn follow_size(canvas: HTMLCanvasElement) {
    ResizeObserver(_ => {
      @camera = Camera { width: F64(canvas.client_width), height: F64(canvas.client_height) }
    }).observe(canvas)
  }

  task repaint {
    run while @camera.scale() > 0.0
    restart on @camera, editor.show, editor.selection, player.time

    paint(document.element("canvas#fountain"), @camera)
  }

  <div class="stage">
    <canvas
      id="fountain"
      role="img"
      aria-label="The fountain"
      on.mount={follow_size(element)}
    ></canvas>
    <PumpGauge/>
  </div>
}

fn paint(canvas: HTMLCanvasElement, camera: Camera) {
  pen = canvas.get_context("2d") else return
  density = window.device_pixel_ratio
  width = (camera.width * density).to_int_clamped()
  height = (camera.height * density).to_int_clamped()
  if canvas.width != width or canvas.height != height {
    canvas.width = width
    canvas.height = height
  }

  pen.set_transform(density, 0, 0, density, 0, 0)
  grounds.paint(pen, camera, editor.wet_paths.map(path => path.side))
  drops = spray.airborne(editor.plan.fountain, player.time)
  jets.paint(pen, camera, editor.show, drops, player.time)
  targets.paint(pen, camera, editor.selected_outcomes.map(outcome => outcome.jet))
}

view PumpGauge() {
  live capacity = editor.show.capacity
  live delivered = editor.plan.fountain.flows_at(player.time).sum()
  live is_sagging = editor.plan.fountain.demand_at(player.time) > @capacity

  <p class="gauge" class.sagging={@is_sagging}>
    <span>
      if @is_sagging { "Sagging" } else { "Pump" }
    </span>
    <span class="level"><span style.width="{100 * @delivered / @capacity}%"></span></span>
    <span>"{units.liters_a_minute(@delivered)} of {units.liters_a_minute(@capacity)} L/min"</span>
  </p>
}
