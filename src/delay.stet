// Finds how far one track is delayed in another, by correlation, at any distance and in fixed
// memory.
//
// Each track is folded: wound around a loop, with a change of sign at each lap, and added up where
// it overlaps. The correlation of two folds peaks at the delay modulo the loop's length. A second
// fold, which skips ahead a little at each half lap, tells which lap is the real one.

import masks
import math
import parallel
import ./fft { Transform }

// A longer loop finds fainter stems. This one finds a stem about 38 dB under the rest.
const longest_period = 1 << 18
const shortest_period = 1 << 8

// How far the second fold skips. This is odd, so no two laps end up alike, and it's longer than a
// rumble's waves, so that one's broad peak doesn't cover the next lap's place too.
const skip = 4099

// A peak has to be this many standard deviations high in the first fold, and in the second, where
// only a few places are looked at.
const least_peak = 5.5
const least_second_peak = 5.0

pub type Correlator { transform: Transform }

pub fn Correlator.new(longest_track: Size) -> Correlator {
  // With room for both tracks, a short one's delay doesn't wrap into another.
  var period = shortest_period
  while period < min(2 * longest_track, longest_period) { period *= 2 }
  Correlator { transform: Transform(period / 2) }
}

pub fn Correlator.period(self) -> Size { 2 * @transform.size() }

// The loops are empty until something is added.
pub type Folds { period: Size, loops: [List<F32>; 2] }

pub fn Correlator.empty_folds(self) -> Folds { Folds { period: @period(), loops: [[], []] } }

// Adds a part of a track, which `add_emphasized` made.
pub fn Folds.add(edit self, first_frame: Size, samples: [i16]) {
  half = @period / 2
  var done = 0
  while done < samples.size {
    frame = first_frame + done
    part = samples[done..].first_items(half - frame % half)
    for i, edit fold in @loops {
      fold.grow_to(@period, 0.0)
      wind(part, frame + i * skip * (frame / half), edit fold)
    }

    done += part.size
  }
}

// Adds samples to one loop, from a position that may be many laps on.
pub simd fn wind(samples: [i16], position: Size, edit fold: [F32]) {
  var done = 0
  while done < samples.size {
    at = (position + done) % fold.size
    sign: F32 = if (position + done) / fold.size % 2 == 0 { 1.0 } else { -1.0 }
    part = samples[done..].first_items(fold.size - at)
    edit sums = fold[at..at + part.size]
    for i in 0..part.size { sums[i] += sign * F32(part[i]) }
    done += part.size
  }
}

const group_size = 512
const lanes = 16

// A level, in steps of a sample, below which a passage is mostly rounding or dither.
const noise_level = 2.0

// What a passage's level is brought to.
const emphasized_level = 256.0

// Adds a channel to one signal for them all, in which the bass doesn't drown the treble, and a loud
// passage doesn't drown a quiet one. A last part of less than a row is left out.
pub simd fn add_emphasized(samples: [i32], channel: Size, edit sum: [i16]) {
  require sum.size == samples.size > 0

  // Unequal weights keep channels of opposite polarity from canceling.
  weight = F32(emphasized_level * 4.0 / F64(4 + channel))
  end = 1 + (samples.size - 1) / lanes * lanes
  var before = F32(0), gain = weight * gain_for(samples[..min(1 + group_size, end)])
  for start in 1..end by group_size {
    next = min(start + group_size, end)
    after = weight * gain_for(samples[next - 1..min(next + group_size, end)])

    // The gain glides, since steps at the same frames of every track would correlate.
    (from, to) = (min(before, gain), min(after, gain))
    if gain < weight * F32(1.0 / noise_level) {
      add_changes(samples[start - 1..next], from, to, edit sum[start..next])
    }

    (before, gain) = (gain, after)
  }
}

// The gain that brings the changes between some samples to about 1, or 0 if there are none.
inline fn gain_for(samples: [i32]) -> F32 {
  if samples.size <= lanes { return 0.0 }
  var squares = [F32(0); lanes], at: Size = 0
  while at + lanes < samples.size {
    for k in 0..lanes {
      change = F32(samples[at + k + 1]) - F32(samples[at + k])
      squares[k] += change * change
    }

    at += lanes
  }

  var half = [F32(0); 8], quarter = [F32(0); 4]
  for k in 0..8 { half[k] = squares[k] + squares[8 + k] }
  for k in 0..4 { quarter[k] = half[k] + half[4 + k] }
  energy = (quarter[0] + quarter[2]) + (quarter[1] + quarter[3])
  1.0 / ((energy / F32(at)).sqrt() + F32(noise_level))
}

inline fn add_changes(samples: [i32], from: F32, to: F32, edit sum: [i16]) {
  require samples.size == sum.size + 1

  step = (to - from) / F32(sum.size)
  var gains = [F32(0); lanes], at: Size = 0
  for k in 0..lanes { gains[k] = from + step * F32(k) }
  while at + lanes <= sum.size {
    for k in 0..lanes {
      total = gains[k].mul_add(F32(samples[at + k + 1]) - F32(samples[at + k]), F32(sum[at + k]))
      sum[at + k] = i16(total.to_int_clamped(i16.min_value(), i16.max_value()))
      gains[k] += step * F32(lanes)
    }

    at += lanes
  }
}

// The spectra of a track's folds, with every frequency at about the same strength. That makes a
// correlation's peak sharp, even for music that's mostly a few notes, and it leaves little but the
// phases, for which a byte is enough. Each has its real parts first. Both are empty for silence.
pub type Signature { frames: Size, spectra: List<List<i8>> }

pub fn Signature.is_silent(self) -> Bool { @spectra.is_empty() }

pub fn Correlator.signature(self, take folds: Folds, frames: Size) -> Signature {
  if folds.loops[0].is_empty() { return Signature { frames, spectra: [] } }
  var spectra = List.filled(2, List<i8>())
  edit loops = folds.loops[..]
  parallel.each_index(2, i => { spectra[i] = @flat_spectrum(edit loops[i]) })
  Signature { frames, spectra }
}

pub simd fn Correlator.flat_spectrum(self, edit fold: [F32]) -> List<i8> {
  size = @transform.size()
  @transform.forward(edit fold[..size], edit fold[size..])
  (real, imaginary) = (fold[..size], fold[size..2 * size])

  // An almost empty band holds only noise, so it isn't raised all the way. The floor is a share of
  // the RMS, since a rumble's few bands do little to raise the mean.
  var strengths = List.filled(size, F32(0))
  for i in 0..size {
    strengths[i] = (real[i] * real[i] + imaginary[i] * imaginary[i]).sqrt()
  }

  floor = 0.02 * (math.dot(strengths, strengths) / F32(size)).sqrt() + 1e-9
  for edit strength in strengths { strength = 127.0 / (strength + floor) }

  var spectrum = List.filled(2 * size, i8(0))
  store_scaled(real, strengths, edit spectrum[..size])
  store_scaled(imaginary, strengths, edit spectrum[size..])
  spectrum
}

inline fn store_scaled(values: [F32], scales: [F32], edit out: [i8]) {
  require values.size == out.size, scales.size == out.size

  for i in 0..out.size {
    out[i] = i8((values[i] * scales[i]).to_int_clamped(-127, 127))
  }
}

// Returns the delay at which the source is clearest in the mix, if it's there at all. A delay of d
// means that the mix's frame t has the source's frame t - d. If the source has no treble, this may
// be some frames off (drift.stet).
pub fn Correlator.delay(self, mix: Signature, source: Signature) -> Int? {
  claim if result is some(found) { -source.frames < found < mix.frames }

  if mix.spectra.is_empty() or source.spectra.is_empty() { return none }
  period = @period()
  var heights = List.filled(period, F32(0))
  first_scale = @correlate(mix.spectra[0], source.spectra[0], edit heights)
  peak = highest(heights)
  if not first_scale * heights[peak].abs() >= least_peak { return none }

  // The sign is negative if the source's polarity was inverted, and it changes at each lap.
  first_sign = heights[peak].sign()
  scale = first_sign * @correlate(mix.spectra[1], source.spectra[1], edit heights)
  earliest = 1 - source.frames
  var best: Int? = none, best_height = F32(least_second_peak)
  for delay in earliest + (peak - earliest).floor_mod(period)..mix.frames by period {
    // Some frames are one more skip away from their source than others are.
    lag = peak + skip * delay.floor_div(period / 2)
    (near, far) = (scale * wound_at(heights, lag), scale * wound_at(heights, lag + skip))
    height = max(max(near, far), 0.7071 * (near + far))
    if height > best_height { (best, best_height) = (delay, height) }
  }

  best
}

// A delay modulo the period, and how many standard deviations high its peak is.
pub data Peak { lag: Size, height: F32 }

// The highest peak in the correlation of two folds, given their flat spectra.
pub fn Correlator.peak(self, mix: [i8], source: [i8]) -> Peak {
  var heights = List.filled(@period(), F32(0))
  scale = @correlate(mix, source, edit heights)
  lag = highest(heights)
  Peak { lag, height: scale * heights[lag].abs() }
}

fn wound_at(fold: [F32], position: Int) -> F32 {
  value = fold[position.floor_mod(fold.size)]
  if position.floor_div(fold.size) % 2 == 0 { value } else { -value }
}

// Finds the height at each lag, and returns the scale that gives those a deviation of 1.
simd fn Correlator.correlate(self, mix: [i8], source: [i8], edit heights: [F32]) -> F32 {
  size = @transform.size()
  times_conjugate(
    mix[..size],
    mix[size..],
    source[..size],
    source[size..],
    edit heights[..size],
    edit heights[size..],
  )
  @transform.inverse(edit heights[..size], edit heights[size..])
  1.0 / (math.dot(heights, heights) / F32(heights.size) + 1e-9).sqrt()
}

inline fn times_conjugate(
  a: [i8],
  b: [i8],
  c: [i8],
  d: [i8],
  edit real: [F32],
  edit imaginary: [F32],
) {
  require a.size == real.size, b.size == real.size, c.size == real.size, d.size == real.size
  require imaginary.size == real.size

  for i in 0..real.size {
    real[i] = F32(a[i]) * F32(c[i]) + F32(b[i]) * F32(d[i])
    imaginary[i] = F32(b[i]) * F32(c[i]) - F32(a[i]) * F32(d[i])
  }
}

// The place of the height that's furthest from 0.
simd fn highest(heights: [F32]) -> Size {
  var place: Size = 0, most = F32(0), at: Size = 0
  while at + lanes <= heights.size {
    part = heights[at..at + lanes]
    if masks.bitmask_x16(k => part[k].abs() > most) != 0 {
      for k, height in part {
        if height.abs() > most { (place, most) = (at + k, height.abs()) }
      }
    }

    at += lanes
  }

  place
}
