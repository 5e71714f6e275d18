// The park is seen from a rise to its south.
import ../rules/park { Spot }

const distance = 50.0
const eye_height = 12.0

// This much of the park always fits in the picture, in meters at the row of nozzles.
const view_width = 46.0
const view_height = 16.4

// The picture goes down to this far below the eye.
const view_depth = 15.0

// The picture's size is in pixels.
pub data Camera { width: F64, height: F64 }

// How many pixels a meter takes at the row of nozzles.
pub fn Camera.scale(self) -> F64 { min(@width / view_width, @height / view_height) }

pub fn Camera.project(self, spot: Spot) -> (F64, F64) {
  scale = @scale()
  nearness = scale * distance / (distance + spot.north)
  spare = @height - view_height * scale
  eye_level = @height - view_depth * scale - spare / 4.0
  (@width / 2.0 + spot.east * nearness, eye_level + (eye_height - spot.up) * nearness)
}
