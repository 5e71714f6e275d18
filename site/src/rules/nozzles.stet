// The fountain has one row of nozzles, numbered from west to east.

pub const count = 9

pub type Nozzle = Int where 0 <= it < count

const names: List<Text> = [
  "West arch", "West spire", "West fan", "West lily", "Crown",
  "East lily", "East fan", "East spire", "East arch",
]

pub fn name(nozzle: Nozzle) -> Str { names[nozzle] }

pub fn opposite(nozzle: Nozzle) -> Nozzle { count - 1 - nozzle }

expect names.size == count
