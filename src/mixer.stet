// Plays inputs through ramps, to predict a stretch of one channel.
//
// This is part of the format: unpacking repeats these float operations in this order, and IEEE 754
// gives them the same results on every machine.

import ./leftover { history }

// Frames of a block, from `start` up to `end`.
pub data Span { start: Size, end: Size } where start < end

pub fn Span.size(self) -> Size { @end - @start }
pub fn Span.middle(self) -> F64 { 0.5 * F64(@start + @end) }

pub fn Span.halves(self) -> (Span, Span) {
  require @size() >= 2

  cut = @start + @size() / 2
  (Span { start: @start, end: cut }, Span { start: cut, end: @end })
}

// One channel of another track, already shifted by its delay, and as long as the block.
pub data Input { track: Int, samples: [i32] }

pub type Places = Int where 0 <= it <= 15

// An input's gain, which is `start` at a stretch's first frame, and `start + change` just past its
// last. Both are in units of 10^-places, so that a gain which was typed as 0.7 is met exactly.
pub data Ramp { input: Size, places: Places, start: Int, change: Int }

pub fn Ramp.first_gain(self) -> F64 { F64(@start) / F64(10.pow(@places)) }
pub fn Ramp.gain_change(self) -> F64 { F64(@change) / F64(10.pow(@places)) }

// Rounds the gains to at most `places`. Returns none if they're too large to store.
pub fn Ramp.near(input: Size, first_gain: F64, gain_change: F64, places: Places) -> Ramp? {
  scale = F64(10.pow(places))
  start = try (first_gain * scale).round().to_int()
  change = try (gain_change * scale).round().to_int()
  var ramp = Ramp { input, places, start, change }
  while ramp.places > 0 and ramp.start % 10 == 0 and ramp.change % 10 == 0 {
    ramp = Ramp { input, places: ramp.places - 1, start: ramp.start / 10, change: ramp.change / 10 }
  }

  ramp
}

// How a mixing desk turns a sum into a sample. The first three differ only at a tie.
pub type Rounding = half_even | half_up | half_away | down | toward_zero

// The lowest and highest samples that are predicted. A mix that was clipped stops at them too.
pub data Rails { low: i32 = i32.min_value(), high: i32 = i32.max_value() } where low <= high

pub data Mixer { inputs: [Input], rounding: Rounding = :half_even, rails: Rails = Rails {} }

// Predicts the span and the `history` frames before it, where the ramps are extended backward.
// Frames before the block's start are predicted as 0.
pub fn Mixer.predict(self, ramps: [Ramp], span: Span) -> List<i32> {
  var predicted = List.filled(history + span.size(), i32(0))
  if ramps.is_empty() { return predicted }

  var sums = [0.0; 1024]
  for first in max(span.start - history, 0)..span.end by sums.size {
    size = min(sums.size, span.end - first)
    offset = first - span.start
    sums[..size].fill(0.0)
    for ramp in ramps {
      samples = @inputs[ramp.input].samples[first..first + size]
      slope = ramp.gain_change() / F64(span.size())
      add_ramp(samples, ramp.first_gain(), slope, i32(offset), edit sums[..size])
    }

    @finish(sums[..size], edit predicted[history + offset..history + offset + size])
  }

  predicted
}

simd fn add_ramp(samples: [i32], gain: F64, slope: F64, offset: i32, edit sums: [F64]) {
  require sums.size == samples.size, samples.size <= 1024, -history <= offset <= 1 << 30

  for i in 0..samples.size {
    sums[i] += (gain + slope * F64(offset + i32(i))) * F64(samples[i])
  }
}

simd fn Mixer.finish(self, sums: [F64], edit samples: [i32]) {
  match @rounding {
    :half_even => @store(sums, edit samples, sum => sum.round_half_even())
    :half_up => @store(sums, edit samples, sum => (sum + 0.5).floor())
    :half_away => @store(sums, edit samples, sum => (sum + 0.5.copysign(sum)).trunc())
    :down => @store(sums, edit samples, sum => sum.floor())
    :toward_zero => @store(sums, edit samples, sum => sum.trunc())
  }
}

inline fn Mixer.store(self, sums: [F64], edit samples: [i32], round: fn(F64) -> F64) {
  require sums.size == samples.size

  for i in 0..sums.size {
    samples[i] = i32(round(sums[i]).to_int_clamped(@rails.low, @rails.high))
  }
}
