// Finds the part of a stem that's most like a window of sound, by trying every offset.
//
// It's far slower than correlation, but exact enough to tell a tone's cycles apart by the last bits
// of their samples. The gain may be any straight ramp.

import math

pub const window_frames = 4096

// `missed` is the share of the window's energy that the samples at `offset` don't explain.
pub data Match { offset: Int, missed: F64 }

// A few frames of the window choose the best offset in each run, and all of them then judge it.
const taps = 64
const run_size = 512
const lanes = 8

// Matches that differ by no more than this factor may do so by chance.
const tie = 1.0 + 10.0 / F64(window_frames)

// The best match in each run of offsets. `samples` begins at the offset `first`.
pub fn matches(window: [F64], samples: [i32], first: Int, preferred: Int) -> List<Match> {
  require window.size == window_frames <= samples.size

  offsets = samples.size - window_frames + 1
  var values = samples.map(sample => F64(sample)), found = List<Match>()
  values.grow_by(lanes, 0.0)
  for start in 0..offsets by run_size {
    size = min(run_size, offsets - start)
    shares = rough_shares(window, values[start..], size)
    var best = 0
    for i in 1..size {
      is_nearer = first + start + i - preferred < preferred - (first + start + best)
      if shares[i] > shares[best] or (shares[i] == shares[best] and is_nearer) { best = i }
    }

    at = start + best
    found.push(Match { offset: first + at, missed: missed(window, values[at..at + window_frames]) })
  }

  found
}

// Of the matches that tie for the best, returns the nearest to the preferred offset.
pub fn best_of(found: [Match], preferred: Int) -> Match {
  best = found.min_by(each => each.missed) else panic("there's a match for every run")
  found
      .filter(each => each.missed <= tie * best.missed)
      .min_by(each => (each.offset - preferred).abs())
    else best
}

// A frame's time, from the window's middle.
const times: List<F64> = List.filled_by(window_frames, t => F64(t) / F64(window_frames) - 0.5)

// The products among some samples, the same samples times the time, and the window.
data Products { level: F64, both: F64, slope: F64, with_level: F64, with_slope: F64 }

// The ramp that fits best, by least squares. Silence has none, so it gets a gain of 0.
inline fn Products.ramp(self) -> (F64, F64) {
  determinant = @level * @slope - @both * @both
  inverse = if determinant > 1e-9 * @level * @slope { 1.0 / determinant } else { 0.0 }
  (
    (@slope * @with_level - @both * @with_slope) * inverse,
    (@level * @with_slope - @both * @with_level) * inverse,
  )
}

// The energy that's explained at each of the first `size` offsets, in just the taps. They're
// unevenly spaced, so that they can't keep step with a tone.
simd fn rough_shares(window: [F64], values: [F64], size: Size) -> List<F64> {
  var shares = List.filled(size.round_up(lanes), 0.0)
  for at in 0..size by lanes {
    var sums = [[0.0; lanes]; 5]
    for tap in 0..taps {
      t = tap * (window_frames / taps) + tap * tap * 7 % (window_frames / taps - 3)
      (part, time, heard) = (values[at + t..at + t + lanes], times[t], window[t])
      for k in 0..lanes {
        sloped = time * part[k]
        sums[0][k] = part[k].mul_add(part[k], sums[0][k])
        sums[1][k] = part[k].mul_add(sloped, sums[1][k])
        sums[2][k] = sloped.mul_add(sloped, sums[2][k])
        sums[3][k] = heard.mul_add(part[k], sums[3][k])
        sums[4][k] = heard.mul_add(sloped, sums[4][k])
      }
    }

    edit out = shares[at..at + lanes]
    for k in 0..lanes {
      (level, slope) = Products {
        level: sums[0][k],
        both: sums[1][k],
        slope: sums[2][k],
        with_level: sums[3][k],
        with_slope: sums[4][k],
      }.ramp()

      out[k] = level * sums[3][k] + slope * sums[4][k]
    }
  }

  shares
}

// What's missed is summed by itself, since it may be too small to be found as a difference.
simd fn missed(window: [F64], values: [F64]) -> F64 {
  require window.size == window_frames, values.size == window_frames

  var row = [0.0; window_frames]
  for t in 0..window_frames { row[t] = times[t] * values[t] }
  (level, slope) = Products {
    level: math.dot(values, values),
    both: math.dot(values, row),
    slope: math.dot(row, row),
    with_level: math.dot(window, values),
    with_slope: math.dot(window, row),
  }.ramp()

  for t in 0..window_frames { row[t] = window[t] - level * values[t] - slope * row[t] }
  energy = math.dot(window, window)
  if energy > 0.0 { math.dot(row, row) / energy } else { 1.0 }
}

// Whether one steady gain on `other` misses less than this share of the values' energy.
pub fn is_like(values: [F64], other: [F64], most_missed: F64) -> Bool {
  shared = math.dot(values, other)
  shared * shared > (1.0 - most_missed) * math.dot(values, values) * math.dot(other, other)
}
