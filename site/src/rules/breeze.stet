// The breeze, and the arc that water follows through it.
import json { Json }
import ./nozzles { Nozzle }
import ./park { Spot }
import ./water { Flow }

pub const max_speed = 100

// A speed is in tenths of a meter a second.
pub type Speed = Int where 0 <= it <= max_speed

pub table Compass | letters: Str {
  north           | "N"
  northeast       | "NE"
  east            | "E"
  southeast       | "SE"
  south           | "S"
  southwest       | "SW"
  west            | "W"
  northwest       | "NW"
}

pub fn Compass.degrees(self) -> F64 { 45.0 * F64(Int(self)) }

pub data Breeze { speed: Speed = 0, from: Compass = :northwest }
pub Breeze is Json

// A jet breaks into drops of several sizes. `share` is how much of its water is of this size, and
// `response` is how many seconds such a drop takes to pick up most of the breeze's speed.
pub table Grain | share: F64 | response: F64 {
  core          | 0.4        | 9.0
  heavy         | 0.3        | 5.0
  light         | 0.2        | 3.0
  mist          | 0.1        | 1.6
}

// Where water is, `age_ms` after it left its nozzle. The air pushes it sideways, but isn't taken to
// slow its rise or its fall.
pub fn Breeze.carry(self, nozzle: Nozzle, flow: Flow, grain: Grain, age_ms: Int) -> Spot {
  age = F64(age_ms) / 1000.0
  thrown = F64(flow) / 100.0 * age
  drift = F64(@speed) / 10.0 * (age - grain.response * (1.0 - (-age / grain.response).exp()))
  bearing = @from.degrees().to_radians()
  Spot {
    east: park.spot_of(nozzle).east + park.leans[nozzle] * thrown - drift * bearing.sin(),
    north: -drift * bearing.cos(),
    up: thrown - F64(water.gravity) / 200.0 * age * age,
  }
}

test "in still air, water peaks at its height after its rise time, and then comes down" {
  expect Breeze {}.carry(4, 991, :core, 1010).up.is_near(5.0, 0.01)
  landing = Breeze {}.carry(0, 991, :mist, 2020)
  expect landing.up.is_near(0.0, 0.01) and landing.east.is_near(-6.0, 0.01)
}

test "a breeze carries water away from where it blows from, and mist furthest" {
  // By hand, mist drifts 5 × (2 − 1.6 × (1 − e^−1.25)) = 4.29 m, and the core 1.03 m.
  expect Breeze { speed: 50, from: :north }.carry(4, 981, :mist, 2000).north.is_near(-4.29, 0.01)
  expect Breeze { speed: 50, from: :west }.carry(4, 981, :core, 2000).east.is_near(1.03, 0.01)
}
