// Linear prediction: each sample is guessed from the ones before it, and the error is kept.
//
// The weights are found with floats, but applied with wrapping integers, so `restore` undoes
// `errors` exactly whatever the weights are.

import math

pub const max_order = 16

pub type Order = Int where 0 <= it <= max_order
pub type Shift = Int where 0 <= it <= 31

// The guess is the sum of `weights[j]` times the sample j + 1 places back, divided by 2^shift.
pub data Predictor { weights: List<i32> = [], shift: Shift = 0 } where weights.size <= max_order

// Weights as floats, and the share of the signal's energy that they leave unexplained.
pub data Analysis { weights: List<F64>, unexplained: F64 }

// Roughly what a weight costs to store. A higher order has to save more than this.
const bits_per_weight = 12.0

// Finds the weights, at the order that should take the fewest bits, by Levinson's recursion.
pub fn analyze(samples: [i32]) -> Analysis {
  correlation = autocorrelation(samples)
  var best = Analysis { weights: [], unexplained: 1.0 }, best_bits = 0.0
  var weights = [0.0; max_order], error = correlation[0]
  for order in 0..min(max_order, samples.size / 2) {
    if not error > 0.0 { break }
    var missed = correlation[order + 1]
    for j in 0..order { missed -= weights[j] * correlation[order - j] }
    reflection = missed / error
    if not reflection.abs() < 1.0 { break }

    previous = weights
    for j in 0..order { weights[j] -= reflection * previous[order - 1 - j] }
    weights[order] = reflection
    error *= 1.0 - reflection * reflection

    unexplained = error / correlation[0]
    bits = 0.5 * F64(samples.size) * unexplained.log2() + bits_per_weight * F64(order + 1)
    if bits < best_bits {
      best = Analysis { weights: copy weights[..order + 1], unexplained }
      best_bits = bits
    }
  }

  best
}

// Fades the first and last quarters, so that the cut ends don't look like clicks.
simd fn autocorrelation(samples: [i32]) -> [F64; max_order + 1] {
  size = samples.size
  var faded = samples.map(sample => F64(sample))
  fade_size = size / 4
  step = 1.0 / F64(fade_size + 1)
  for i in 0..fade_size {
    x = F64(i + 1) * step
    level = x * x * (3.0 - 2.0 * x)
    faded[i] *= level
    faded[size - 1 - i] *= level
  }

  var correlation = [0.0; max_order + 1]
  for lag in 0..min(max_order + 1, size) {
    correlation[lag] = math.dot(faded[lag..], faded[..size - lag])
  }

  correlation
}

pub fn Predictor.fit(samples: [i32]) -> Predictor {
  analysis = analyze(samples)
  if analysis.weights.is_empty() { return Predictor {} }

  // The better the prediction, the more a rounded weight would spoil it. A stable filter's weights
  // are below 2^14, so a shift of 17 still fits them in 32 bits.
  shift = (6.0 - 0.5 * analysis.unexplained.log2()).to_int_clamped(6, 17)
  var weights = List<i32>(), carried = 0.0
  for weight in analysis.weights {
    exact = weight.ldexp(shift) + carried
    rounded = exact.round()
    carried = exact - rounded
    weights.push(i32(rounded.to_int_clamped(i32.min_value(), i32.max_value())))
  }

  Predictor { weights, shift }
}

// The weights from the oldest sample's to the newest's.
fn Predictor.kernel(self) -> [i32; max_order] {
  var kernel = [i32(0); max_order]
  for j, weight in @weights { kernel[max_order - 1 - j] = weight }
  kernel
}

inline fn guess(kernel: [i32; max_order], shift: Shift, samples: [i32], at: Size) -> i32 {
  require at + max_order <= samples.size

  var sum = (1 << shift) >> 1
  for j in 0..max_order { sum = sum +% Int(kernel[j]) * Int(samples[at + j]) }
  i32.wrap(sum >> shift)
}

// Returns the error for each sample but the first `max_order`, which are only history.
pub simd fn Predictor.errors(self, samples: [i32]) -> List<i32> {
  require samples.size >= max_order

  var errors = copy samples[max_order..]
  if @weights.is_empty() { return errors }
  kernel = @kernel()
  for i in 0..samples.size - max_order {
    errors[i] = errors[i] -% guess(kernel, @shift, samples, i)
  }

  errors
}

// Given `max_order` samples of history and then errors, turns the errors into samples.
pub fn Predictor.restore(self, edit samples: [i32]) {
  if @weights.is_empty() { return }
  kernel = @kernel()
  for i in 0..samples.size - max_order {
    samples[i + max_order] = samples[i + max_order] +% guess(kernel, @shift, samples, i)
  }
}
