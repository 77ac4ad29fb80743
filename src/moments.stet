// The sums of products that a least-squares fit of ramps needs. Those of two neighboring spans can
// be joined without reading the samples again, which makes it cheap to try many stretches.

import ./mixer { Span }

// Rows of samples, all as long as the block. The last is the target, and the others are inputs.
pub data Signals { rows: List<List<F64>> } where rows.size > 0

pub simd fn floats(samples: [i32]) -> List<F64> { samples.map(sample => F64(sample)) }

// For two rows a and b, the sums of a·b, a·b·t and a·b·t², where t counts frames from the middle of
// the span.
pub type Sums = [F64; 3]

pub type Moments { pub readonly span: Span, pub readonly rows: Size, pairs: List<Sums> }

// Summing in pieces keeps the rows in the cache, and keeps rounding errors small.
const piece_size = 1024

pub fn Moments.of(signals: Signals, span: Span) -> Moments {
  if span.size() > piece_size {
    (left, right) = span.halves()
    return Moments.of(signals, left).joined(Moments.of(signals, right))
  }

  var pairs = List<Sums>()
  for i, a in signals.rows {
    for b in signals.rows[..i + 1] {
      pairs.push(sums_of(a[span.start..span.end], b[span.start..span.end]))
    }
  }

  Moments { span, rows: signals.rows.size, pairs }
}

pub fn Moments.between(self, a: Int, b: Int) -> Sums {
  high = max(a, b)
  @pairs[high * (high + 1) / 2 + min(a, b)]
}

pub fn Moments.joined(self, next: Moments) -> Moments {
  require @span.end == next.span.start, @pairs.size == next.pairs.size

  span = Span { start: @span.start, end: next.span.end }
  left_shift = @span.middle() - span.middle()
  right_shift = next.span.middle() - span.middle()
  pairs = List.filled_by(@pairs.size, i => {
    left = shifted(@pairs[i], left_shift)
    right = shifted(next.pairs[i], right_shift)
    [left[0] + right[0], left[1] + right[1], left[2] + right[2]]
  })

  Moments { span, rows: @rows, pairs }
}

// The sums with t + by in place of t.
fn shifted(sums: Sums, by: F64) -> Sums {
  [sums[0], sums[1] + by * sums[0], sums[2] + by * (2.0 * sums[1] + by * sums[0])]
}

const lanes = 8

simd fn sums_of(a: [F64], b: [F64]) -> Sums {
  require a.size == b.size

  first_time = -0.5 * F64(a.size)
  var plain = [0.0; lanes], by_time = [0.0; lanes], by_square = [0.0; lanes], time = [0.0; lanes]
  for k in 0..lanes { time[k] = first_time + F64(k) }

  var at: Size = 0
  while at + lanes <= a.size {
    for k in 0..lanes {
      product = a[at + k] * b[at + k]
      timed = product * time[k]
      plain[k] += product
      by_time[k] += timed
      by_square[k] = timed.mul_add(time[k], by_square[k])
      time[k] += F64(lanes)
    }

    at += lanes
  }

  var sums = [0.0; 3]
  for i in at..a.size {
    t = first_time + F64(i)
    product = a[i] * b[i]
    sums = [sums[0] + product, sums[1] + product * t, sums[2] + product * t * t]
  }

  for k in 0..lanes {
    sums = [sums[0] + plain[k], sums[1] + by_time[k], sums[2] + by_square[k]]
  }

  sums
}
