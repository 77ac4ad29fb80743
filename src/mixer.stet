// Plays inputs through ramps, to predict a stretch of one channel.
//
// This is part of the format: unpacking repeats these float operations in this order, and IEEE 754
// gives them the same results on every machine.

import masks
import ./floats

// Frames of a block, from `start` up to `end`.
pub data Span { start: Size, end: Size } where start < end

pub fn Span.size(self) -> Size { @end - @start }
pub fn Span.middle(self) -> F64 { 0.5 * F64(@start + @end) }

pub fn Span.halves(self) -> (Span, Span) {
  require @size() >= 2

  cut = @start + @size() / 2
  (Span { start: @start, end: cut }, Span { start: cut, end: @end })
}

// Divides it into parts of this size, of which the last may be shorter.
pub fn Span.parts(self, size: Size) -> List<Span> {
  List.filled_by(@size().ceil_div(size), i => Span {
    start: @start + i * size,
    end: min(@start + (i + 1) * size, @end),
  })
}

// One channel of another track, already shifted by its delay. The samples may be floats' bits.
pub data Input { track: Int, samples: [i32], is_float: Bool = false }

// Stands for the block's own track, in an Input.
pub const own_track = -1

// Sound is seldom 0 for long, so this only reads far if the answer is yes.
pub simd fn is_silent(samples: [i32]) -> Bool {
  claim result == samples.all(sample => sample == 0)

  var at: Size = 0
  while at + 64 <= samples.size {
    part = samples[at..at + 64]
    if masks.bitmask_x16(k => part[k] | part[16 + k] | part[32 + k] | part[48 + k] != 0) != 0 {
      return false
    }

    at += 64
  }

  samples[at..].all(sample => sample == 0)
}

pub type Places = Int where 0 <= it <= 15

// An input's gain, which is `start` at a stretch's first frame, and `start + change` just past its
// last. Both are in units of 10^-places, so that a gain which was typed as 0.7 is met exactly.
pub data Ramp { input: Size, places: Places, start: Int, change: Int }

const scales: List<F64> = List.filled_by(16, places => F64(10.pow(places)))

pub fn Ramp.first_gain(self) -> F64 { F64(@start) / scales[@places] }
pub fn Ramp.gain_change(self) -> F64 { F64(@change) / scales[@places] }

// Rounds the gains to at most `places`. Returns none if they're too large to store.
pub fn Ramp.near(input: Size, first_gain: F64, gain_change: F64, places: Places) -> Ramp? {
  scale = scales[places]
  start = try (first_gain * scale).round().to_int()
  change = try (gain_change * scale).round().to_int()
  var ramp = Ramp { input, places, start, change }
  while ramp.places > 0 and ramp.start % 10 == 0 and ramp.change % 10 == 0 {
    ramp = Ramp { input, places: ramp.places - 1, start: ramp.start / 10, change: ramp.change / 10 }
  }

  ramp
}

// How a mixing desk turns a sum into a sample. The first three differ only at a tie.
//
// The last three round it to a float, and give that one's nearest sample or its remainder
// (floats.stet). A desk that adds to a cleared buffer never gets -0, but one that copies a stem
// can.
pub type Rounding =
  | half_even
  | half_up
  | half_away
  | down
  | toward_zero
  | via_float
  | remainder
  | signed_remainder

pub fn Rounding.is_of_remainders(self) -> Bool { self is :remainder | :signed_remainder }

// The lowest and highest samples that are predicted. A mix that was clipped stops at them too.
pub data Rails { low: i32 = i32.min_value(), high: i32 = i32.max_value() } where low <= high

// Adding this to a float rounds it, with ties to even, and leaves it in the low bits.
const rounder = F64(3 << 51)

// Returns the nearest sample that's within the rails.
inline fn Rails.nearest(self, sum: F64) -> i32 {
  raised = if sum > F64(@low) { sum } else { F64(@low) }
  within = if raised < F64(@high) { raised } else { F64(@high) }
  i32.wrap((within + rounder).bits())
}

// The inputs' samples begin at the block's frame `origin`.
pub data Mixer {
  inputs: [Input],
  origin: Size = 0,
  rounding: Rounding = :half_even,
  rails: Rails = Rails {},
}

// A stretch's ramps, ready to be played.
pub type Player {
  faders: List<Fader>,
  pub readonly origin: Size,
  start: Size,
  rounding: Rounding,
  rails: Rails,
}

data Fader { samples: [i32], is_float: Bool, gain: F64, slope: F64 }

pub fn Mixer.player(self, ramps: [Ramp], span: Span) -> Player {
  require ramps.all(ramp => ramp.input < @inputs.size)
  claim never panics
  claim result.origin == @origin
  claim every size: Size {
    if @inputs.all(input => input.samples.size >= size) { result.has_samples(size) }
  }

  var faders = List<Fader>()
  for ramp in ramps {
    slope = ramp.gain_change() / F64(span.size())
    Input { samples, is_float, .. } = @inputs[ramp.input]
    faders.push(Fader { samples, is_float, gain: ramp.first_gain(), slope })
  }

  Player { faders, origin: @origin, start: span.start, rounding: @rounding, rails: @rails }
}

// Whether every input that it plays has this many samples.
pub fn Player.has_samples(self, size: Int) -> Bool {
  @faders.all(fader => fader.samples.size >= size)
}

// Predicts the frames from `first` on. Before the stretch, its ramps are extended backward.
pub simd fn Player.predict(self, first: Size, edit predicted: [i32]) {
  require first >= @origin, @has_samples(first + predicted.size - @origin)
  claim never panics

  if @faders.is_empty() {
    for edit sample in predicted { sample = 0 }
    return
  }

  match @rounding {
    :half_even => @play(first, edit predicted, sum => sum)
    :half_up => @play(first, edit predicted, sum => (sum + 0.5).floor())
    :half_away =>
      @play(first, edit predicted, sum => (sum + if sum < 0.0 { -0.5 } else { 0.5 }).trunc())
    :down => @play(first, edit predicted, sum => sum.floor())
    :toward_zero => @play(first, edit predicted, sum => sum.trunc())
    :via_float => @play(first, edit predicted, sum => F64(F32(sum)))
    :remainder => @play(first, edit predicted, sum => remainder_of(sum + 0.0))
    :signed_remainder => @play(first, edit predicted, remainder_of)
  }
}

inline fn remainder_of(sum: F64) -> F64 { F64(floats.remainder_of(floats.nearest_bits(sum))) }

const lanes = 8

// A sum starts here, since adding this changes nothing, not even the sign of a zero.
const empty_sum = -0.0

inline fn Player.play(self, first: Size, edit predicted: [i32], round: fn(F64) -> F64) {
  if predicted.size >= 4 * lanes {
    @play_rows<4>(first, edit predicted, round)
  } else if predicted.size >= lanes {
    @play_rows<1>(first, edit predicted, round)
  } else {
    for i, edit sample in predicted {
      var sum = empty_sum
      for fader in @faders {
        sum += (fader.gain + fader.slope * F64(first + i - @start))
          * floats.value(fader.samples[first + i - @origin], fader.is_float)
      }

      sample = @rails.nearest(round(sum))
    }
  }
}

inline fn Player.play_rows<rows>(self, first: Size, edit predicted: [i32], round: fn(F64) -> F64) {
  require predicted.size >= rows * lanes

  for next in 0..predicted.size by rows * lanes {
    // The last rows overlap those before them.
    at = min(next, predicted.size - rows * lanes)
    var sums = [[empty_sum; lanes]; rows], times = [[0.0; lanes]; rows]
    time = F64(first + at - @start)
    for r in 0..rows {
      for k in 0..lanes { times[r][k] = time + F64(r * lanes + k) }
    }

    index = first + at - @origin
    for fader in @faders {
      part = fader.samples[index..index + rows * lanes]
      if fader.is_float {
        for r in 0..rows {
          for k in 0..lanes {
            sums[r][k] += (fader.gain + fader.slope * times[r][k])
              * floats.value(part[r * lanes + k], true)
          }
        }
      } else if fader.slope == 0.0 {
        for r in 0..rows {
          for k in 0..lanes { sums[r][k] += fader.gain * F64(part[r * lanes + k]) }
        }
      } else {
        for r in 0..rows {
          for k in 0..lanes {
            sums[r][k] += (fader.gain + fader.slope * times[r][k]) * F64(part[r * lanes + k])
          }
        }
      }
    }

    edit out = predicted[at..at + rows * lanes]
    for r in 0..rows {
      for k in 0..lanes { out[r * lanes + k] = @rails.nearest(round(sums[r][k])) }
    }
  }
}

// Finds what the ramps miss in the frames from `first` on. Those before the block's start miss 0.
// `samples` begins where the inputs do.
pub simd fn Player.subtract(self, samples: [i32], first: Int, edit missed: [i32]) {
  require -missed.size <= first <= 1 << 56, max(first, 0) >= @origin
  require first + missed.size - @origin <= samples.size, @has_samples(first + missed.size - @origin)
  claim never panics

  skipped = max(-first, 0)
  missed[..skipped].fill(0)
  known = samples[first + skipped - @origin..first + missed.size - @origin]
  edit rest = missed[skipped..]
  if @faders.is_empty() {
    rest.copy_from(known)
    return
  }

  @predict(first + skipped, edit rest)
  for i in 0..known.size { rest[i] = known[i] -% rest[i] }
}
