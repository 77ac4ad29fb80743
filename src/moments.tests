import ./sounds { hiss }

// The numbers are small, so every sum is exact in whatever order it's added.
test "the sums match a plain version, whether they're found at once or joined" (
  start: u8,
  left_size: u8,
  right_size: u16,
) {
  signals = Signals { rows: List.filled_by(3, seed => floats(hiss(seed, 3000, 50))) }
  left = Span { start, end: Int(start) + 1 + left_size }
  right = Span { start: left.end, end: left.end + 1 + right_size % 2400 }
  whole = Span { start, end: right.end }
  at_once = Moments.of(signals, whole)
  joined = Moments.of(signals, left).joined(Moments.of(signals, right))

  (a, b) = each((0, 0), (0, 2), (2, 1))
  var expected = [0.0; 3]
  for i in whole.start..whole.end {
    t = F64(i) - F64(whole.start + whole.end) / 2.0
    for power in 0..3 {
      expected[power] += signals.rows[a][i] * signals.rows[b][i] * t.powi(power)
    }
  }

  expect at_once.between(a, b) == expected and joined.between(a, b) == expected
}
