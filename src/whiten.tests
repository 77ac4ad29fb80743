import ./sounds { ringing }

fn rms(row: [F64]) -> F64 { (math.dot(row, row) / F64(row.size)).sqrt() }

test "the leftover comes out steady and white, and gains are unchanged" {
  leftover = ringing(1, 4096, 100.0) + ringing(2, 4096, 50_000.0)
  tripled = leftover.map(sample => 3 * sample)
  rows = [Row { samples: leftover }, Row { samples: tripled }]
  stored = whitened(Signals { rows }, leftover)
  [white, white_tripled] = stored.map(row => row.samples.map(sample => row.scale * F64(sample)))
    else panic("there are two rows")

  for half in [white[..4096], white[4096..]] {
    expect (rms(half) - level).abs() < 0.5
    expect (math.dot(half[1..], half[..4095]) / math.dot(half, half)).abs() < 0.1
  }

  // Each row is rounded to a step of its scale, which is far below the leftover's level.
  rounding = 0.5 * (stored[1].scale + 3.0 * stored[0].scale)
  expect rounding < level / 1000.0
  expect white.size.all_below(i => (white_tripled[i] - 3.0 * white[i]).abs() <= rounding)
}
