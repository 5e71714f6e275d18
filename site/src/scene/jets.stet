// Paints the water that's in the air, with its glow, its reflection and its splashes.
import browser
import math { tau }
import ../rules/breeze { Breeze, Grain }
import ../rules/cue { Light }
import ../rules/park { Spot }
import ../rules/show { Show }
import ../rules/spray { Drop }
import ../rules/water
import ./camera { Camera }
import ./grounds
import ./noise

// A drop is drawn as a streak along this much of its flight, so that neighbors join into a stream.
const streak_ms = 18

// A drop makes a ring on the ground for this long before it lands.
const splash_ms = 240

pub fn paint(pen: CanvasRenderingContext2D, camera: Camera, show: Show, drops: [Drop], time: Int) {
  pen.save()
  pen.global_composite_operation = :lighter
  pen.line_cap = :round
  for light in Light.all {
    lit = drops.filter(drop => show.cues[drop.cue].light == light)
    if lit.is_empty() { continue }
    pen.fill_style = light.color
    pen.stroke_style = light.color
    streaks = lit.map(drop => streak_of(drop, show.breeze, time))
    paint_reflection(pen, camera, streaks)
    paint_stream(pen, camera, streaks)
    paint_droplets(pen, camera, lit, show.breeze, time)
    for drop in lit { paint_splash(pen, camera, drop, show.breeze, time) }
  }

  pen.restore()
}

data Streak { tail: Spot, head: Spot }

fn streak_of(drop: Drop, breeze: Breeze, time: Int) -> Streak {
  age = time - drop.launched
  Streak {
    tail: breeze.carry(drop.nozzle, drop.flow, :core, max(0, age - streak_ms)),
    head: breeze.carry(drop.nozzle, drop.flow, :core, age),
  }
}

fn paint_stream(pen: CanvasRenderingContext2D, camera: Camera, streaks: [Streak]) {
  pen.begin_path()
  for streak in streaks {
    (tail, head) = (camera.project(streak.tail), camera.project(streak.head))
    pen.move_to(tail.0, tail.1)
    pen.line_to(head.0, head.1)
  }

  for (meters, opacity) in [(1.2, 0.05), (0.55, 0.12), (0.15, 0.9)] {
    pen.line_width = meters * camera.scale()
    pen.global_alpha = opacity
    pen.stroke()
  }
}

fn paint_reflection(pen: CanvasRenderingContext2D, camera: Camera, streaks: [Streak]) {
  pen.save()
  grounds.trace(pen, camera, park.pool_corners)
  pen.clip()
  pen.global_alpha = 0.1
  for index, streak in streaks {
    (x, y) = camera.project(Spot { ..streak.head, up: -0.22 * streak.head.up })
    width = camera.scale() * (0.2 + noise.at(index))
    pen.fill_rect(x - width * noise.at(index + 99), y, width, 1)
  }

  pen.restore()
}

// Each drop sheds droplets of every grain. They're a little slower than it, so they trail behind,
// and never go higher or further than the checks allow for.
fn paint_droplets(
  pen: CanvasRenderingContext2D,
  camera: Camera,
  drops: [Drop],
  breeze: Breeze,
  time: Int,
) {
  size = max(1.0, 0.075 * camera.scale())
  pen.global_alpha = 0.6
  for drop in drops {
    for grain in Grain.all {
      spot = droplet_of(drop, grain, breeze, time)
      if spot.up < 0.0 { continue }
      (x, y) = camera.project(spot)
      pen.fill_rect(x - size / 2.0, y, size, 1.6 * size)
    }
  }
}

fn droplet_of(drop: Drop, grain: Grain, breeze: Breeze, time: Int) -> Spot {
  seed = 13 * drop.launched + 401 * drop.nozzle + 3 * Int(grain)
  slowed = F64(drop.flow) * (1.0 - 0.4 * noise.at(seed).powi(3))
  age = time - drop.launched
  spot = breeze.carry(drop.nozzle, slowed.to_int_clamped(0, drop.flow), grain, age)
  spread = park.scatter * F64(age) / F64(water.flight_ms(drop.flow))
  Spot {
    east: spot.east + spread * noise.either_way(seed + 1),
    north: spot.north + spread * noise.either_way(seed + 2),
    up: spot.up,
  }
}

fn paint_splash(
  pen: CanvasRenderingContext2D,
  camera: Camera,
  drop: Drop,
  breeze: Breeze,
  time: Int,
) {
  flight = water.flight_ms(drop.flow)
  remaining = drop.launched + flight - time
  if remaining > splash_ms or drop.launched % (6 * spray.tick_ms) != 0 { return }

  fade = F64(remaining) / F64(splash_ms)
  (x, y) = camera.project(breeze.carry(drop.nozzle, drop.flow, :core, flight))
  radius = camera.scale() * (1.4 - 1.2 * fade)
  pen.global_alpha = 0.5 * fade
  pen.line_width = 1
  pen.begin_path()
  pen.ellipse(x, y, radius, radius / 4.0, 0, 0, tau)
  pen.stroke()
}
