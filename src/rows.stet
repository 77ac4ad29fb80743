// Makes the rows that a channel's ramps are fitted to.

import masks
import ./floats
import ./mixer { Mixer, Rails, Rounding, Span }
import ./moments { Row, Signals }

// Passes `use` the rows to fit. To fit remainders, `samples` has to be the whole floats.
pub fn with_signals<T: Owned>(
  mixer: Mixer,
  samples: [i32],
  chosen: [Size],
  span: Span,
  use: fn(Signals) -> T,
) -> T {
  var rows = chosen.map(input => Row {
    samples: mixer.inputs[input].samples[span.start..span.end],
    is_float: mixer.inputs[input].is_float,
  })

  target = samples[span.start..span.end]
  if mixer.rounding.is_of_remainders() {
    rows.push(Row { samples: target, is_float: true })
    gains = leveling_gains(target)
    leveled = rows.map(row => scaled(row, gains))
    return use(Signals { rows: leveled.map(bits => Row { samples: bits, is_float: true }) })
  }

  rows.push(Row { samples: target })
  clipped = clipped_frames(target, mixer.rails)
  is_offset = mixer.rounding is :down | :toward_zero and has_room_to_double(mixer.rails)
  if not is_offset { return use(Signals { rows, skipped: clipped }) }
  doubled = doubled_sums(target, mixer.rounding)
  use(Signals {
    rows: rows[..chosen.size] + [Row { samples: doubled, scale: 0.5 }],
    skipped: clipped,
  })
}

const group_size = 128

// A float's steps shrink with its level, but a fit expects rounding to steps of 1. So each group of
// frames gets the power of two that makes its largest step 1. Silence keeps the gain before it.
simd fn leveling_gains(target: [i32]) -> List<F64> {
  var gains = List<F64>(), gain = 1.0
  for group in target.chunks(group_size) {
    peak = floats.peak_of(group)
    if peak > 0.0 { gain = 1.0 / floats.step_at(peak) }
    gains.push(gain)
  }

  gains
}

// Returns floats' bits.
simd fn scaled(row: Row, gains: [F64]) -> List<i32> {
  var bits = List.filled(row.samples.size, i32(0))
  for group, gain in gains {
    start = group * group_size
    edit out = bits[start..min(start + group_size, bits.size)]
    row.each_value(start, out.size, (k, value) => {
      out[k] = i32.wrap(floats.nearest_bits(gain * value))
    })
  }

  bits
}

// A clipped sample says little about the gains, so it's left out of the fit. A peak that's reached
// only once wasn't clipped, and nor was a square wave or near silence, which mostly sit at theirs.
simd fn clipped_frames(samples: [i32], rails: Rails) -> List<Size> {
  var frames = List<Size>()
  if Int(rails.high) - Int(rails.low) <= 64 { return frames }
  whole = samples.size - samples.size % 64
  for start in 0..whole by 64 {
    part = samples[start..start + 64]
    var found = masks.bitmask_x64(k => (part[k] == rails.low) | (part[k] == rails.high))
    while found != 0 {
      frames.push(start + masks.first_set_bit(found))
      found = masks.clear_first_set_bit(found)
    }
  }

  for at in whole..samples.size {
    if samples[at] == rails.low or samples[at] == rails.high { frames.push(at) }
  }

  if 2 < frames.size < samples.size / 2 { frames } else { [] }
}

fn has_room_to_double(rails: Rails) -> Bool { -(1 << 30) < rails.low and rails.high < 1 << 30 }

// Twice the middle of the range of sums that round down, or toward zero, to each sample. A 0 is
// most likely silence.
fn doubled_sums(samples: [i32], rounding: Rounding) -> List<i32> {
  below_zero: i32 = if rounding is :down { 1 } else { -1 }
  samples.map(sample => 2 * sample + if sample < 0 { below_zero } else { min(sample, 1) })
}
