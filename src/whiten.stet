// Reshapes signals so that a least-squares fit of them minimizes what the leftover will cost.
//
// A leftover is stored by linear prediction, with codes that follow its loudness. So its bass and
// its loud passages cost much less than their energy suggests, and a plain fit would waste ramps on
// them. Putting every row through the filter and the gain that turn the leftover into steady white
// noise leaves the ramps the same, and gives each error its true weight.

import math
import ./lpc
import ./moments { Signals, floats }

const frame_size = 4096
const group_size = 256

// The level that the leftover is brought to, which is far above that of a fit that counts as exact.
const level = 16.0

// `leftover` is what an earlier fit missed.
pub fn whitened(signals: Signals, leftover: [i32]) -> Signals {
  filters = leftover.chunks(frame_size).map(frame => {
    analysis = lpc.analyze(frame)
    copy analysis.weights[..analysis.order]
  })

  gains = filtered(floats(leftover), filters).chunks(group_size).map(group => {
    level / (math.dot(group, group) / F64(group.size) + 0.25).sqrt()
  })

  Signals { rows: signals.rows.map(row => scaled(filtered(row, filters), gains)) }
}

// The first few samples of a block have too little history, so they're left out as zeros.
simd fn filtered(row: [F64], filters: [List<F64>]) -> List<F64> {
  var errors = copy row
  errors[..min(lpc.max_order, row.size)].fill(0.0)
  for frame, weights in filters {
    start = max(frame * frame_size, lpc.max_order)
    end = min((frame + 1) * frame_size, row.size)
    if start >= end { continue }
    for j, weight in weights {
      earlier = row[start - 1 - j..end - 1 - j]
      for i, edit error in errors[start..end] { error -= weight * earlier[i] }
    }
  }

  errors
}

simd fn scaled(take row: List<F64>, gains: [F64]) -> List<F64> {
  for group, gain in gains {
    for edit value in row[group * group_size..min((group + 1) * group_size, row.size)] {
      value *= gain
    }
  }

  row
}
