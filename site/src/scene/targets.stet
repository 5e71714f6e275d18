// Rings where the selected cue should peak, against which a sag or a drift is easy to see.
import browser
import math { tau }
import ../rules/breeze { Breeze }
import ../rules/jet { Jet }
import ../rules/water
import ./camera { Camera }

pub fn paint(pen: CanvasRenderingContext2D, camera: Camera, jets: [Jet]) {
  pen.save()
  pen.stroke_style = "#ffffffc0"
  pen.line_width = 1
  pen.set_line_dash([3, 3])
  for jet in jets {
    (x, y) = camera.project(Breeze {}.carry(jet.nozzle, jet.flow, :core, water.rise_ms(jet.flow)))
    pen.begin_path()
    pen.arc(x, y, 0.65 * camera.scale(), 0, tau)
    pen.stroke()
  }

  pen.restore()
}
