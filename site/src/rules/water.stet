// How high water goes, and how long it takes to get there. Everything here is a whole number, so
// that a schedule is the same on every machine.

// Gravity is in centimeters a second, each second.
pub const gravity = 981

pub const min_height = 10
pub const max_height = 120

// A height that a designer can ask for, in tenths of a meter.
pub type Height = Int where min_height <= it <= max_height

// This is what the tallest jet takes.
pub const max_flow = 1535

// What one nozzle passes, in tenths of a liter a minute. The nozzles have bores of about 14 mm, at
// which this is also the water's upward speed in centimeters a second.
pub type Flow = Int where 0 <= it <= max_flow

// How high this flow throws water, in tenths of a meter, rounded down.
pub fn reach(flow: Flow) -> Int { flow * flow / (20 * gravity) }

// The least flow that throws water to this height.
pub fn flow_for(height: Height) -> Flow {
  claim every flow: Flow { (reach(flow) >= height) == (flow >= result) }

  (20 * gravity * height - 1).isqrt() + 1
}

pub const max_rise_ms = 1564

// How long water takes from the nozzle to the top of its arc.
pub fn rise_ms(flow: Flow) -> Int {
  claim 0 <= result <= max_rise_ms

  flow * 1000 / gravity
}

// How long water takes from the nozzle back to the ground.
pub fn flight_ms(flow: Flow) -> Int { 2 * rise_ms(flow) }

// By hand, 5 m takes √(2 × 9.81 × 5) = 9.905 m/s, which gravity uses up in 1.01 s.
expect flow_for(50) == 991
expect rise_ms(991) == 1010
expect flight_ms(991) == 2020
expect flow_for(max_height) == max_flow

test "a jet with all of its flow reaches just the height that was asked for" {
  height = each(min_height..=max_height)
  expect reach(flow_for(height)) == height
}
