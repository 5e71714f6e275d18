// Scatter for stars, trees and droplets. It depends only on the seed, so a paused picture holds
// still, and scrubbing back shows the same water.
import random

const size = 4093
const samples: List<F64> = draw_samples()

fn draw_samples() -> List<F64> {
  var rng = random.new(1)
  List.filled_by(size, _ => rng.float().round_to(3))
}

// A number from 0 to 1.
pub fn at(seed: Int) -> F64 { samples[seed.floor_mod(size)] }

// A number from −1 to 1.
pub fn either_way(seed: Int) -> F64 { 2.0 * at(seed) - 1.0 }
