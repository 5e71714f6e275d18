// A recording's outline, as its loudest sample in each sixtieth of a second.

pub const levels_a_second = 60

// Raises the levels to what these samples reach. They start at a whole second, which is `second`.
pub fn measure(edit levels: List<F64>, second: Int, samples: [F32], rate: Int) {
  for i in 0..(samples.size * levels_a_second).ceil_div(rate) {
    var loudest = 0.0
    (from, to) = ((i * rate).ceil_div(levels_a_second), ((i + 1) * rate).ceil_div(levels_a_second))
    for sample in samples[from..min(to, samples.size)] { loudest = max(loudest, F64(sample).abs()) }
    at = second * levels_a_second + i
    if at == levels.size { levels.push(loudest) } else { levels[at] = max(levels[at], loudest) }
  }
}

test "a lone sample shows in its own sixtieth of a second, whichever channel it's in" (
  position: u16,
) {
  rate = each(8000, 44_100)
  var levels = List<F64>(), samples = List.filled(65_536, F32(0.0))
  measure(edit levels, 0, samples, rate)
  samples[position] = -0.5
  measure(edit levels, 0, samples, rate)
  measure(edit levels, 0, List.filled(65_536, F32(0.0)), rate)
  expect levels.sum() == 0.5 and levels[Int(position) * 60 / rate] == 0.5
}
