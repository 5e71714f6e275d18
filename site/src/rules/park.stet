// Where things are, in meters from the middle of the pool.
import ./nozzles { Nozzle }

// The pool runs from west to east, and has a path along each side.
pub const half_length = 18.0
pub const half_width = 6.0
pub const path_width = 3.0

// Water scatters, so it can wet a path when it's aimed this far inside the pool's edge.
pub const scatter = 0.5

pub data Spot { east: F64, north: F64, up: F64 = 0.0 }

pub table Side | label: Str {
  north        | "North path"
  east         | "East path"
  south        | "South path"
  west         | "West path"
}

pub const pool_corners: List<Spot> = rectangle(-half_length, half_length, -half_width, half_width)

pub fn Side.corners(self) -> List<Spot> {
  (outer_length, outer_width) = (half_length + path_width, half_width + path_width)
  match self {
    :north => rectangle(-outer_length, outer_length, half_width, outer_width)
    :east => rectangle(half_length, outer_length, -half_width, half_width)
    :south => rectangle(-outer_length, outer_length, -outer_width, -half_width)
    :west => rectangle(-outer_length, -half_length, -half_width, half_width)
  }
}

fn rectangle(west: F64, east: F64, south: F64, north: F64) -> List<Spot> {
  [(west, north), (east, north), (east, south), (west, south)].map(it => Spot {
    east: it.0,
    north: it.1,
  })
}

pub fn spot_of(nozzle: Nozzle) -> Spot {
  Spot { east: 3.5 * F64(nozzle - nozzles.count / 2), north: 0.0 }
}

// How fast each nozzle's water moves east, as a fraction of how fast it starts upward.
pub const leans = [0.4, 0.0, -0.16, -0.07, 0.0, 0.07, 0.16, 0.0, -0.4]

// Whether water that lands here wets this path. Water that clears a path has rained on it on the
// way, so in a corner or past one, it wets both of the paths that meet there.
pub fn Side.is_wetted_from(self, landing: Spot) -> Bool {
  match self {
    :north => landing.north > half_width - scatter
    :east => landing.east > half_length - scatter
    :south => landing.north < scatter - half_width
    :west => landing.east < scatter - half_length
  }
}

pub fn Spot.wets_a_path(self) -> Bool { Side.all.any(side => side.is_wetted_from(self)) }
