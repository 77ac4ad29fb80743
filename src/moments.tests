import ./sounds { hiss }

// The numbers are small, so every sum is exact in whatever order it's added.
test "the sums match a plain version, whether they're found at once or joined" (
  start: u8,
  left_size: u8,
  right_size: u16,
) {
  // The second input is silent, and the last count is more than are summed in one pass.
  count = each(1, 3, 5, 7)
  rows = List.filled_by(count, seed => hiss(seed, 3000, if seed == 1 { 0 } else { 50 }))
  signals = Signals {
    rows: List.filled_by(count, i => Row { samples: rows[i], scale: F64(1 + i % 2) }),
  }

  left = Span { start, end: Int(start) + 1 + left_size }
  right = Span { start: left.end, end: left.end + 1 + right_size % 2400 }
  whole = Span { start, end: right.end }
  at_once = Moments.of(signals, whole)
  joined = Moments.of(signals, left).joined(Moments.of(signals, right))

  (a, b) = each((0, 0), (0, count - 1), (count / 2, count / 3), (count - 1, count - 1))
  for power in 0..3 - Int(a == count - 1) - Int(b == count - 1) {
    var expected = 0.0
    for i in whole.start..whole.end {
      t = F64(i) - F64(whole.start + whole.end) / 2.0
      expected += F64((1 + a % 2) * rows[a][i] * (1 + b % 2) * rows[b][i]) * t.powi(power)
    }

    expect at_once.between(a, b)[power] == expected and joined.between(a, b)[power] == expected
  }
}

test "the moments for one of several targets are those that it would have by itself" {
  (inputs, target) = each((0, 1), (2, 2), (2, 3), (5, 6), (5, 7))
  samples = List.filled_by(8, seed => hiss(seed, 300, if seed == 1 { 0 } else { 50 }))
  rows = samples.map(each => Row { samples: each })
  span = Span { start: 3, end: 290 }
  shared = Moments.of(Signals { rows: copy rows }, span).with_target(inputs, target)
  alone = Moments.of(Signals { rows: rows[..inputs] + [rows[target]] }, span)

  expect shared.span == alone.span and shared.rows == alone.rows
  for a in 0..=inputs {
    for b in 0..=a {
      powers = 3 - Int(a == inputs) - Int(b == inputs)
      expect shared.between(a, b)[..powers] == alone.between(a, b)[..powers]
    }
  }
}
