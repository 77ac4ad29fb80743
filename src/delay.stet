// Finds how far one track is delayed in another, by correlation, at any distance and in fixed
// memory.
//
// Each track is folded: wound around a loop, and added up where it overlaps. The correlation of two
// folds peaks at the delay modulo the loop's length. A second loop, of a slightly different length,
// tells which lap is the real one.

import math
import ./fft { Complexes, Transform }

// A longer loop finds fainter stems. This one finds a stem about 38 dB under the rest.
const longest_period = 1 << 18
const shortest_period = 1 << 8

// This is odd, so the two periods have no factor in common.
const period_gap = 37

// A peak has to be this many standard deviations high, in both folds.
const least_peak = 5.5

pub type Correlator { transform: Transform }

pub fn Correlator.new(longest_track: Size) -> Correlator {
  var period = shortest_period
  while period < min(longest_track, longest_period) { period *= 2 }

  // The padding turns the transform's circular correlation into a linear one.
  Correlator { transform: Transform(2 * period) }
}

fn Correlator.periods(self) -> [Int; 2] {
  [@transform.size() / 2, @transform.size() / 2 - period_gap]
}

pub type Folds { loops: [List<F32>; 2] }

pub fn Correlator.empty_folds(self) -> Folds {
  Folds { loops: [List.filled(@periods()[0], F32(0)), List.filled(@periods()[1], F32(0))] }
}

// Adds a part of a track, which has been through `emphasized`.
pub simd fn Folds.add(edit self, first_frame: Size, samples: [F32]) {
  for edit fold in @loops {
    var done = 0
    while done < samples.size {
      at = (first_frame + done) % fold.size
      part = samples[done..min(done + fold.size - at, samples.size)]
      for i, edit sum in fold[at..at + part.size] { sum += part[i] }
      done += part.size
    }
  }
}

const group_size = 512

// A level, in steps of a sample, below which a passage is mostly rounding or dither.
const noise_level = 2.0

// Returns one signal for some channels, in which the bass doesn't drown the treble, and a loud
// passage doesn't drown a quiet one.
pub simd fn emphasized(channels: [List<i32>]) -> List<F32> {
  frames = channels[0].size
  var sum = List.filled(frames, F32(0))
  for channel, samples in channels {
    var changes = List.filled(frames, F32(0))
    for i in 1..frames { changes[i] = F32(samples[i]) - F32(samples[i - 1]) }

    // Unequal weights keep channels of opposite polarity from canceling.
    weight = 4.0 / F64(4 + channel)
    gains = changes.chunks(group_size).map(group => {
      F32(weight / ((F64(math.dot(group, group)) / F64(group.size)).sqrt() + noise_level))
    })

    // The gain glides, since steps at the same frames of every track would correlate.
    for group, gain in gains {
      from = if group == 0 { F32(0) } else { min(gains[group - 1], gain) }
      to = min(gains.get(group + 1) else 0.0, gain)
      start = group * group_size
      part = changes[start..min(start + group_size, frames)]
      step = (to - from) / F32(part.size)
      for i, edit total in sum[start..start + part.size] {
        total += (from + step * F32(i)) * part[i]
      }
    }
  }

  sum
}

// The spectra of a track's folds, with every frequency at about the same strength. That makes a
// correlation's peak sharp, even for music that's mostly a few notes.
pub type Signature { frames: Size, spectra: [Complexes; 2] }

pub fn Correlator.signature(self, folds: Folds, frames: Size) -> Signature {
  Signature { frames, spectra: [@flat_spectrum(folds.loops[0]), @flat_spectrum(folds.loops[1])] }
}

fn Correlator.flat_spectrum(self, fold: [F32]) -> Complexes {
  size = @transform.size()
  padded = fold + List.filled(size - fold.size, F32(0))
  var spectrum = Complexes { real: padded, imaginary: List.filled(size, F32(0)) }
  @transform.forward(edit spectrum)

  // An almost empty band holds only noise, so it isn't raised all the way.
  strengths = List.filled_by(
    size,
    i => (
      spectrum.real[i] * spectrum.real[i] + spectrum.imaginary[i] * spectrum.imaginary[i]
    ).sqrt(),
  )
  floor = 0.01 * math.sum(strengths) / F32(size) + 1e-9
  Complexes {
    real: List.filled_by(size, i => spectrum.real[i] / (strengths[i] + floor)),
    imaginary: List.filled_by(size, i => spectrum.imaginary[i] / (strengths[i] + floor)),
  }
}

// Returns the delay at which the source is clearest in the mix, if it's there at all. A delay of d
// means that the mix's frame t has the source's frame t - d.
pub fn Correlator.delay(self, mix: Signature, source: Signature) -> Int? {
  claim if result is some(found) { -source.frames < found < mix.frames }

  [first, second] = @correlations(mix, source)
  peak = try first.find_max_by(height => height.abs())
  if first[peak].abs() < least_peak { return none }

  // The sign is negative if the source's polarity was inverted.
  sign = first[peak].sign()
  earliest = 1 - source.frames
  var best: Int? = none, best_height = least_peak
  for delay in earliest + (peak - earliest).floor_mod(first.size)..mix.frames by first.size {
    height = sign * second[delay.floor_mod(second.size)]
    if height > best_height { (best, best_height) = (delay, height) }
  }

  best
}

// Both correlations are real, so one transform finds them together, as its two parts.
fn Correlator.correlations(self, mix: Signature, source: Signature) -> [List<F64>; 2] {
  first = times_conjugate(mix.spectra[0], source.spectra[0])
  second = times_conjugate(mix.spectra[1], source.spectra[1])
  size = @transform.size()
  var both = Complexes {
    real: List.filled_by(size, i => first.real[i] - second.imaginary[i]),
    imaginary: List.filled_by(size, i => first.imaginary[i] + second.real[i]),
  }

  @transform.inverse(edit both)
  [heights(both.real, @periods()[0]), heights(both.imaginary, @periods()[1])]
}

fn times_conjugate(a: Complexes, b: Complexes) -> Complexes {
  size = a.real.size
  Complexes {
    real: List.filled_by(size, i => a.real[i] * b.real[i] + a.imaginary[i] * b.imaginary[i]),
    imaginary: List.filled_by(size, i => a.imaginary[i] * b.real[i] - a.real[i] * b.imaginary[i]),
  }
}

// Wraps a linear correlation's negative lags around the loop, and scales it to a deviation of 1.
fn heights(linear: [F32], period: Size) -> List<F64> {
  circular = List.filled_by(period, lag => F64(linear[lag] + linear[linear.size - period + lag]))
  deviation = (math.dot(circular, circular) / F64(period)).sqrt()
  if deviation == 0.0 { circular } else { circular.map(height => height / deviation) }
}
