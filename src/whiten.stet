// Reshapes signals so that a least-squares fit of them minimizes what the leftover will cost.
//
// A leftover is stored by linear prediction, with codes that follow its loudness. So its bass and
// its loud passages cost much less than their energy suggests, and a plain fit would waste ramps on
// them. Putting every row through the filter and the gain that turn the leftover into steady white
// noise leaves the ramps the same, and gives each error its true weight.

import math
import ./floats
import ./lpc { Analysis, max_order }
import ./mixer { Span, is_silent }
import ./moments { Row, Signals }

const frame_size = 4096
const group_size = 256

// The level that the leftover is brought to, which is far above that of a fit that counts as exact.
const level = 16.0

// A row that owns its samples.
pub data Stored { samples: List<i32>, scale: F64 = 1.0 }

pub fn signals_of(rows: [Stored]) -> Signals {
  Signals { rows: rows.map(row => Row { samples: row.samples, scale: row.scale }) }
}

// `leftover` is what an earlier fit missed. With `keeps_level`, the rows are only filtered.
pub fn whitened(signals: Signals, leftover: [i32], keeps_level: Bool = false) -> List<Stored> {
  filters = leftover.chunks(frame_size).map(lpc.analyze)
  var gains = List<F64>(), most_growth = 0.0
  for frame, filter in filters {
    growth = 1.0 + filter.weights.sum(weight => weight.abs())
    for group in filtered(Row { samples: leftover }, [], frame, filter).chunks(group_size) {
      gain = if keeps_level {
        1.0
      } else {
        level / (math.dot(group, group) / F64(group.size) + 0.25).sqrt()
      }

      gains.push(gain)
      most_growth = max(most_growth, gain * growth)
    }
  }

  signals.rows.map(row => {
    // This scale leaves as many bits as are sure to fit.
    scale = most_growth * (peak_of(row) + 1.0) / F64(1 << 30)
    var samples = List.filled(leftover.size, i32(0))
    for frame, filter in filters {
      start = frame * frame_size
      end = min(start + frame_size, samples.size)
      if is_silent(row.samples[max(start - max_order, 0)..end]) { continue }
      skipped = signals.skipped_in(Span { start: max(start - max_order, 0), end })
      store(
        filtered(row, skipped, frame, filter),
        gains[start / group_size..],
        scale,
        edit samples[start..end],
      )
    }

    Stored { samples, scale: scale * row.scale }
  })
}

// No sample is more than one further from 0.
simd fn peak_of(row: Row) -> F64 {
  if row.is_float { return floats.peak_of(row.samples) }
  var peak = i32(0)
  for sample in row.samples { peak = max(peak, sample ^ (sample >> 31)) }
  F64(peak)
}

const lanes = 8

// Filters one frame. The first few samples of a row have too little history, so they come out as 0.
simd fn filtered(row: Row, skipped: [Size], frame: Size, filter: Analysis) -> List<F64> {
  start = frame * frame_size
  size = min(frame_size, row.samples.size - start)
  known = min(max_order, start)
  var values = List.filled(max_order + size.round_up(4 * lanes), 0.0)
  edit filled = values[max_order - known..max_order + size]
  row.each_value(start - known, filled.size, (i, value) => { filled[i] = value })
  for at in skipped { values[max_order + at - start] = 0.0 }

  // Each error takes the place of a value that's no longer needed.
  for at in 0..size by 4 * lanes {
    edit part = values[at..at + max_order + 4 * lanes]
    var errors = [[0.0; lanes]; 4]
    for r in 0..4 {
      for k in 0..lanes { errors[r][k] = part[max_order + r * lanes + k] }
    }

    for j in 0..filter.order {
      weight = -filter.weights[j]
      earlier = part[max_order - 1 - j..max_order - 1 - j + 4 * lanes]
      for r in 0..4 {
        for k in 0..lanes {
          errors[r][k] = weight.mul_add(earlier[r * lanes + k], errors[r][k])
        }
      }
    }

    for r in 0..4 {
      for k in 0..lanes { part[r * lanes + k] = errors[r][k] }
    }
  }

  values.truncate(size)
  if frame == 0 { values[..min(max_order, size)].fill(0.0) }
  values
}

simd fn store(errors: [F64], gains: [F64], scale: F64, edit samples: [i32]) {
  require errors.size == samples.size

  for start in 0..errors.size by group_size {
    gain = gains[start / group_size] / scale
    for i in start..min(start + group_size, errors.size) {
      samples[i] = i32((gain * errors[i]).round_half_even().to_int_clamped(-(1 << 30), 1 << 30))
    }
  }
}
