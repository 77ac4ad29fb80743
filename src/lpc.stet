// Linear prediction: each sample is guessed from the ones before it, and the error is kept.
//
// The weights are found with floats, but applied with wrapping integers, so `restore` undoes
// `errors` exactly whatever the weights are.

pub const max_order = 16

pub type Order = Int where 0 <= it <= max_order
pub type Shift = Int where 0 <= it <= 31

// The guess is the sum of `weights[j]` times the sample j + 1 places back, divided by 2^shift.
pub data Predictor { weights: List<i32> = [], shift: Shift = 0 } where weights.size <= max_order

// Weights as floats, and the share of the signal's energy that they leave unexplained. Those past
// `order` are 0.
pub data Analysis {
  order: Order = 0,
  weights: [F64; max_order] = [0.0; max_order],
  unexplained: F64 = 1.0,
}

// Roughly what a weight costs to store. A higher order has to save more than this.
const bits_per_weight = 12.0

// Fewer samples than this seldom pay for more than a row of weights.
const short_size = 512

// The recursion stops once this many more weights have failed to pay for themselves.
const patience = 6

// Finds the weights, at the order that should take the fewest bits, by Levinson's recursion.
pub fn analyze(samples: [i32]) -> Analysis {
  if samples.size < 2 { return Analysis {} }
  is_short = samples.size < short_size
  correlation = if is_short {
    autocorrelation<lanes>(samples)
  } else {
    autocorrelation<max_order>(samples)
  }

  // A weight costs as many bits as this factor in the error's energy does.
  penalty = (2.0 * bits_per_weight / F64(samples.size)).exp2()
  var best = Analysis {}, error = correlation[0], error_to_beat = error
  var weights = [0.0; max_order]
  for order in 0..min(if is_short { lanes } else { max_order }, samples.size / 2) {
    if not error > 0.0 or order >= best.order + patience { break }
    var missed = correlation[order + 1]
    for j in 0..order { missed -= weights[j] * correlation[order - j] }
    reflection = missed / error
    if not reflection.abs() < 1.0 { break }

    for j in 0..(order + 1) / 2 {
      (low, high) = (weights[j], weights[order - 1 - j])
      (weights[j], weights[order - 1 - j]) = (low - reflection * high, high - reflection * low)
    }

    weights[order] = reflection
    error *= 1.0 - reflection * reflection
    error_to_beat /= penalty
    if error < error_to_beat {
      best = Analysis { order: order + 1, weights, unexplained: error / correlation[0] }
      error_to_beat = error
    }
  }

  best
}

const lanes = 8
type Row = [F64; lanes]

// Fades the first and last quarters, so that the cut ends don't look like clicks. The result has
// zeros around it, for `autocorrelation` to run into.
inline fn faded(samples: [i32]) -> List<F64> {
  require samples.size <= 1 << 30

  size = samples.size
  var padded = List.filled(size.round_up(lanes) + 3 * lanes, 0.0)
  fade_size = size / 4
  step = 1.0 / F64(fade_size + 1)
  for i, edit value in padded[..size] {
    x = F64(min(i32(i) + 1, i32(size) - i32(i))) * step
    value = F64(samples[i]) * if x < 1.0 { x * x * x.mul_add(-2.0, 3.0) } else { 1.0 }
  }

  padded
}

// Each row that's loaded serves two lags, with the row before it and the one before that.
simd fn autocorrelation<order>(samples: [i32]) -> [F64; max_order + 1] {
  require order == lanes or order == max_order

  values = faded(samples)
  var sums = [[0.0; lanes]; max_order + 1], last = [0.0; lanes], before = [0.0; lanes]
  var at: Size = 0
  while at + 2 * lanes <= values.size {
    part = values[at..at + 2 * lanes]
    var row = [0.0; lanes]
    for k in 0..lanes { row[k] = part[k] }
    for k in 0..lanes {
      sums[max_order][k] = row[k].mul_add(before[k], sums[max_order][k])
    }

    for lag in 0..lanes {
      var later = [0.0; lanes]
      for k in 0..lanes { later[k] = part[lag + k] }
      for k in 0..lanes { sums[lag][k] = later[k].mul_add(row[k], sums[lag][k]) }
      for k in 0..lanes {
        sums[lanes + lag][k] = later[k].mul_add(last[k], sums[lanes + lag][k])
      }
    }

    (before, last) = (last, row)
    at += lanes
  }

  var correlation = [0.0; max_order + 1]
  for lag in 0..=order { correlation[lag] = total_of(sums[lag]) }
  correlation
}

inline fn total_of(row: Row) -> F64 {
  var half = [0.0; 4]
  for k in 0..4 { half[k] = row[k] + row[k + 4] }
  (half[0] + half[2]) + (half[1] + half[3])
}

pub fn Predictor.fit(samples: [i32]) -> Predictor {
  analysis = analyze(samples)
  if analysis.order == 0 { return Predictor {} }

  // The better the prediction, the more a rounded weight would spoil it. A stable filter's weights
  // are below 2^14, so a shift of 17 still fits them in 32 bits.
  shift = (6.0 - 0.5 * analysis.unexplained.log2()).to_int_clamped(6, 17)
  var carried = 0.0
  weights = List.filled_by(analysis.order, j => {
    exact = analysis.weights[j] * F64(1 << shift) + carried
    rounded = exact.round_half_even()
    carried = exact - rounded
    i32(rounded.to_int_clamped(i32.min_value(), i32.max_value()))
  })

  Predictor { weights, shift }
}

inline fn Predictor.guess(self, samples: [i32], at: Size) -> i32 {
  require max_order <= at <= samples.size

  var sum = (1 << @shift) >> 1
  for j, weight in @weights { sum = sum +% Int(weight) * Int(samples[at - 1 - j]) }
  i32.wrap(sum >> @shift)
}

// Returns the error for each sample but the first `max_order`, which are only history.
pub simd fn Predictor.errors(self, samples: [i32]) -> List<i32> {
  require samples.size >= max_order
  claim result.size == samples.size - max_order

  var errors = copy samples[max_order..]
  if @weights.is_empty() { return errors }
  if errors.size < 4 * lanes {
    for i, edit error in errors { error = error -% @guess(samples, max_order + i) }
    return errors
  }

  var wide = List.filled(samples.size, 0)
  for i in 0..samples.size { wide[i] = samples[i] }
  for next in 0..errors.size by 4 * lanes {
    // The last rows overlap those before them.
    at = min(next, errors.size - 4 * lanes)
    part = wide[at..at + max_order + 4 * lanes]
    var sums = [[(1 << @shift) >> 1; lanes]; 4]
    for j, weight in @weights {
      earlier = part[max_order - 1 - j..max_order - 1 - j + 4 * lanes]
      for r in 0..4 {
        for k in 0..lanes {
          sums[r][k] = sums[r][k] +% Int(weight) * Int(i32.wrap(earlier[r * lanes + k]))
        }
      }
    }

    edit out = errors[at..at + 4 * lanes]
    for r in 0..4 {
      for k in 0..lanes {
        out[r * lanes + k] = i32.wrap(part[max_order + r * lanes + k] -% (sums[r][k] >> @shift))
      }
    }
  }

  errors
}

// Given `max_order` samples of history and then errors, turns the errors into samples.
pub fn Predictor.restore(self, edit samples: [i32]) {
  require samples.size >= max_order

  if @weights.is_empty() { return }
  var weights = [i32(0); near + 2 * lanes]
  weights[..@weights.size].copy_from(@weights)
  if @weights.size <= near + lanes {
    restore_by_rows<1>(weights, @shift, edit samples)
  } else {
    restore_by_rows<2>(weights, @shift, edit samples)
  }
}

// Each sample waits for the one before it, so the newest few are weighed one by one, which has the
// least delay. Meanwhile, vectors add each sample's share to all the later guesses.
const near = 3

simd fn restore_by_rows<rows>(weights: [i32; near + 2 * lanes], shift: Shift, edit samples: [i32]) {
  require samples.size >= max_order, rows <= 2

  var far = [[0; lanes]; rows], ahead = [[0; lanes]; rows]
  for r in 0..rows {
    for k in 0..lanes { far[r][k] = weights[near + r * lanes + k] }
  }

  // What the samples before `last` add to the next guess and to the one after it.
  var last = 0, first = 0, second = 0
  for i in 0..max_order {
    (first, second) = (second +% Int(weights[1]) * last, ahead[0][0] +% Int(weights[2]) * last)
    advance(edit ahead, far, i32(last))
    last = samples[i]
  }

  half = (1 << shift) >> 1
  for edit value in samples[max_order..] {
    known = first +% ((Int(value) <<% shift) +% half)
    var restored = (Int(weights[0]) *% last +% known) >> shift
    (first, second) = (second +% Int(weights[1]) *% last, ahead[0][0] +% Int(weights[2]) *% last)
    advance(edit ahead, far, i32.wrap(last))
    value = i32.wrap(restored)

    // As a branch, the wrap doesn't hold up the next sample.
    if restored != Int(value) { restored = value }

    last = restored
  }
}

inline fn advance<rows>(edit ahead: [[Int; lanes]; rows], far: [[Int; lanes]; rows], sample: i32) {
  for r in 0..rows {
    var moved = [0; lanes], next = [0; lanes]
    if r + 1 < rows { next = ahead[r + 1] }
    for k in 0..lanes {
      moved[k] = if k + 1 < lanes { ahead[r][k + 1] } else { next[0] }
    }

    for k in 0..lanes {
      ahead[r][k] = moved[k] +% Int(i32.wrap(far[r][k])) * Int(sample)
    }
  }
}
