// Made-up sound for the tests.

import random

pub fn rounded(value: F64) -> i32 { i32(value.round_half_even().to_int_clamped()) }

// Noise that rings at a pitch of its own. `level` is roughly its RMS.
pub fn ringing(seed: Int, size: Size, level: F64) -> List<i32> {
  var rng = random.new(seed), last = 0.0, before = 0.0
  pull = 1.8 * (0.2 + 0.3 * rng.float()).cos()
  var samples = List<i32>()
  for _ in 0..size {
    (last, before) = (pull * last - 0.81 * before + 0.7 * level * (rng.float() - 0.5), last)
    samples.push(rounded(last))
  }

  samples
}

// White noise from -peak to peak.
pub fn hiss(seed: Int, size: Size, peak: Int) -> List<i32> {
  var rng = random.new(seed)
  List.filled_by(size, _ => i32(rng.below(2 * peak + 1) - peak))
}
