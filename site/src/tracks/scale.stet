// The sizes of the tracks, and where times and nozzles are on them, in pixels.
import ../rules/grid { Grid }
import ../rules/nozzles { Nozzle }

const pixels_a_second = 60.0

// Each size is written only here. tracks.stet gives them to the style sheets as CSS variables, so
// that a row, its label and what's drawn in it all agree.
pub const names_width = 100.0
pub const ruler_height = 24.0
pub const pins_height = 22.0
pub const music_height = 30.0
pub const lane_height = 30.0
pub const graph_height = 56.0

pub const all_lanes_height = lane_height * F64(nozzles.count)

pub fn x_of(time: Int) -> F64 { F64(time) * pixels_a_second / 1000.0 }
pub fn x_of_step(step: Int, grid: Grid) -> F64 { x_of(grid.time_of(step)) }
pub fn time_at(x: F64) -> Int { (x * 1000.0 / pixels_a_second).round().to_int_clamped() }

pub fn steps_at(x: F64, grid: Grid) -> F64 { grid.steps_at(x * 1000.0 / pixels_a_second) }

// Lanes are counted on past the first and the last.
pub fn lane_at(y: F64) -> Int { (y / lane_height).floor().to_int_clamped() }
pub fn nozzle_at(y: F64) -> Nozzle { lane_at(y).clamp(0, nozzles.count - 1) }

// In each lane, water rises from its floor to its peak.
pub fn peak_y(nozzle: Nozzle) -> F64 { lane_height * F64(nozzle) + 12.0 }
pub fn floor_y(nozzle: Nozzle) -> F64 { lane_height * F64(nozzle) + 26.0 }
