// Paints the park at dusk, without its water.
import browser
import math { tau }
import ../rules/nozzles
import ../rules/park { Side, Spot, half_length, half_width, path_width }
import ./camera { Camera }
import ./noise

const tree_line = Spot { east: 0.0, north: 17.0 }

pub fn paint(pen: CanvasRenderingContext2D, camera: Camera, wet: [Side]) {
  (_, horizon) = camera.project(tree_line)
  paint_sky(pen, camera, horizon)
  paint_trees(pen, camera, horizon)
  for side in Side.all {
    trace(pen, camera, side.corners())
    pen.fill_style = if wet.has(side) { "#2b6391" } else { "#272b3d" }
    pen.fill()
  }

  paint_pool(pen, camera)
  paint_lamps(pen, camera)
  paint_height_marks(pen, camera)
}

fn paint_sky(pen: CanvasRenderingContext2D, camera: Camera, horizon: F64) {
  sky = pen.create_linear_gradient(0, 0, 0, horizon)
  sky.add_color_stop(0, "#050818")
  sky.add_color_stop(0.6, "#111a40")
  sky.add_color_stop(1, "#40305e")
  pen.fill_style = sky
  pen.fill_rect(0, 0, camera.width, camera.height)
  for star in 0..270 by 3 {
    pen.fill_style = "rgb(255 255 255 / {0.4 * noise.at(star)})"
    pen.fill_rect(noise.at(star + 1) * camera.width, noise.at(star + 2) * horizon * 0.7, 1, 1)
  }
}

fn paint_trees(pen: CanvasRenderingContext2D, camera: Camera, horizon: F64) {
  scale = camera.scale()
  pen.fill_style = "#080f1a"
  for tree in -90..90 {
    radius = scale * (0.8 + 0.7 * noise.at(tree))
    lift = scale * 0.9 * noise.at(tree + 500) * noise.at(tree / 4 + 900)
    pen.begin_path()
    pen.arc(camera.width / 2.0 + F64(tree) * 0.8 * scale, horizon - lift, radius, 0, tau)
    pen.fill()
  }

  pen.fill_style = "#09161b"
  pen.fill_rect(0, horizon, camera.width, camera.height)
}

fn paint_pool(pen: CanvasRenderingContext2D, camera: Camera) {
  (_, far) = camera.project(Spot { east: 0.0, north: half_width })
  (_, near) = camera.project(Spot { east: 0.0, north: -half_width })
  water = pen.create_linear_gradient(0, far, 0, near)
  water.add_color_stop(0, "#1a2450")
  water.add_color_stop(1, "#07112a")
  trace(pen, camera, park.pool_corners)
  pen.fill_style = water
  pen.fill()
  pen.stroke_style = "#4c5474"
  pen.line_width = 0.12 * camera.scale()
  pen.stroke()

  pen.fill_style = "#7783ab"
  for nozzle in 0..nozzles.count {
    (x, y) = camera.project(park.spot_of(nozzle))
    pen.begin_path()
    pen.ellipse(x, y, 0.24 * camera.scale(), 0.09 * camera.scale(), 0, 0, tau)
    pen.fill()
  }
}

fn paint_lamps(pen: CanvasRenderingContext2D, camera: Camera) {
  radius = 1.3 * camera.scale()
  for east in [-half_length - path_width, half_length + path_width] {
    foot = Spot { east, north: half_width + path_width }
    (x, bottom) = camera.project(foot)
    (_, top) = camera.project(Spot { ..foot, up: 2.6 })
    pen.fill_style = "#3a4058"
    pen.fill_rect(x - 0.5, top, 1, bottom - top)
    glow = pen.create_radial_gradient(x, top, 0, x, top, radius)
    glow.add_color_stop(0.06, "#ffe9bd")
    glow.add_color_stop(0.16, "#ffc87040")
    glow.add_color_stop(1, "#ffc87000")
    pen.fill_style = glow
    pen.fill_rect(x - radius, top - radius, 2.0 * radius, 2.0 * radius)
  }
}

fn paint_height_marks(pen: CanvasRenderingContext2D, camera: Camera) {
  pen.font = "11px system-ui, sans-serif"
  for meters in [4, 8, 12] {
    (_, y) = camera.project(Spot { east: 0.0, north: 0.0, up: F64(meters) })
    pen.fill_style = "#ffffff10"
    pen.fill_rect(42, y, camera.width, 1)
    pen.fill_style = "#98a3c7"
    pen.fill_text("{meters} m", 10, y + 4.0)
  }
}

// Makes the pen's path the outline of a patch of ground.
pub fn trace(pen: CanvasRenderingContext2D, camera: Camera, corners: [Spot]) {
  pen.begin_path()
  for corner in corners {
    (x, y) = camera.project(corner)
    pen.line_to(x, y)
  }

  pen.close_path()
}
