// The sums of products that a least-squares fit of ramps needs. Those of two neighboring spans can
// be joined without reading the samples again, which makes it cheap to try many stretches.

import ./floats
import ./mixer { Span, is_silent }

// A signal, whose values are its samples times `scale`. The samples may be floats' bits.
pub data Row { samples: [i32], scale: F64 = 1.0, is_float: Bool = false }

// Gives each sample's place and its value before it's scaled. Each kind of row has its own loop, so
// that both are vectorized.
pub inline fn Row.each_value(self, start: Size, count: Size, visit: fn(Size, F64)) {
  part = @samples[start..start + count]
  if @is_float {
    for k in 0..count { visit(k, floats.value(part[k], true)) }
  } else {
    for k in 0..count { visit(k, F64(part[k])) }
  }
}

// Rows that are all as long. The last is the target, and the others are inputs. `skipped` has
// frames, in order, at which every row counts as 0.
pub data Signals { rows: List<Row>, skipped: [Size] = [] } where rows.size > 0

pub fn Signals.frames(self) -> Size { @rows[0].samples.size }
pub fn Signals.target(self) -> Row { @rows[@rows.size - 1] }

pub fn Signals.skipped_in(self, span: Span) -> [Size] {
  later = @skipped[@skipped.partition_point(frame => frame < span.start)..]
  later[..later.partition_point(frame => frame < span.end)]
}

// For two rows a and b, the sums of a·b, a·b·t and a·b·t², where t counts frames from the middle of
// the span. A fit has no use for the target's times t², or for its square's times t, so those may
// be anything.
pub type Sums = [F64; 3]

pub type Moments { pub readonly span: Span, pub readonly rows: Size, pairs: List<Sums> }

// Summing in pieces keeps rounding errors small.
pub const piece_size = 2048

pub fn Moments.of(signals: Signals, span: Span) -> Moments {
  if span.size() > piece_size {
    (left, right) = span.halves()
    return Moments.of(signals, left).joined(Moments.of(signals, right))
  }

  rows = signals.rows.size
  var moments = Moments { span, rows, pairs: List.filled(pair_index(rows, 0), [0.0; 3]) }
  skipped = signals.skipped_in(span)
  if skipped.is_empty() {
    moments.measure(signals, span)
    return moments
  }

  var copies = signals.rows.map(row => copy row.samples[span.start..span.end])
  for edit samples in copies {
    for frame in skipped { samples[frame - span.start] = 0 }
  }

  part = Signals { rows: List.filled_by(rows, i => Row { ..signals.rows[i], samples: copies[i] }) }

  moments.measure(part, Span { start: 0, end: span.size() })
  moments
}

inline fn pair_index(high: Int, low: Int) -> Int { high * (high + 1) / 2 + low }

pub inline fn Moments.between(self, a: Int, b: Int) -> Sums {
  @pairs[pair_index(max(a, b), min(a, b))]
}

pub fn Moments.joined(take self, next: Moments) -> Moments {
  require @span.end == next.span.start, @pairs.size == next.pairs.size

  span = Span { start: @span.start, end: next.span.end }
  left_shift = @span.middle() - span.middle()
  right_shift = next.span.middle() - span.middle()
  for i, edit sums in @pairs {
    left = shifted(sums, left_shift)
    right = shifted(next.pairs[i], right_shift)
    sums = [left[0] + right[0], left[1] + right[1], left[2] + right[2]]
  }

  @span = span
  self
}

// The moments of just the first `inputs` rows, and one of the later rows as their target.
pub fn Moments.with_target(self, inputs: Size, target: Size) -> Moments {
  require inputs <= target < @rows

  var pairs = copy @pairs[..pair_index(inputs, 0)]
  pairs.extend(@pairs[pair_index(target, 0)..pair_index(target, inputs)])
  pairs.push(@between(target, target))
  Moments { span: @span, rows: inputs + 1, pairs }
}

// The sums with t + by in place of t.
inline fn shifted(sums: Sums, by: F64) -> Sums {
  [sums[0], sums[1] + by * sums[0], sums[2] + by * (2.0 * sums[1] + by * sums[0])]
}

// The most inputs whose sums are all found in one pass.
const most_at_once = 4

// A silent input's sums are left as zeros.
simd fn Moments.measure(edit self, signals: Signals, span: Span) {
  var heard = [0; most_at_once], count = 0
  for row in 0..@rows - 1 {
    if is_silent(signals.rows[row].samples[span.start..span.end]) { continue }
    if count < most_at_once { heard[count] = row }
    count += 1
  }

  match count {
    0 => @measure_together<0>(signals, span, heard)
    1 => @measure_together<1>(signals, span, heard)
    2 => @measure_together<2>(signals, span, heard)
    3 => @measure_together<3>(signals, span, heard)
    4 => @measure_together<4>(signals, span, heard)
    else => {
      rows = heard_inputs(signals, span)
      for i, a in rows {
        for b in rows[..i] { @measure_together<2>(signals, span, [b, a, 0, 0]) }
      }
    }
  }
}

fn heard_inputs(signals: Signals, span: Span) -> List<Int> {
  List
    .filled_by(signals.rows.size - 1, row => Int(row))
    .filter(row => not is_silent(signals.rows[row].samples[span.start..span.end]))
}

const lanes = 8
type Vector = [F64; lanes]

// Running sums of products, the running sums of those, and of those in turn. They take no more
// multiplying, and the sums times t and t² follow from them at the end.
type Totals = [Vector; 3]

inline fn Moments.measure_together<n>(
  edit self,
  signals: Signals,
  span: Span,
  heard: [Int; most_at_once],
) {
  require n <= most_at_once

  target = signals.target().samples[span.start..span.end]
  is_float = signals.target().is_float
  var inputs = [target; most_at_once], are_floats = [false; most_at_once]
  for i in 0..n {
    inputs[i] = signals.rows[heard[i]].samples[span.start..span.end]
    are_floats[i] = signals.rows[heard[i]].is_float
  }

  var among = [[[[0.0; lanes]; 3]; n]; n]
  var with_target = [[[0.0; lanes]; 3]; n]
  var energy = [0.0; lanes]
  whole = target.size - target.size % lanes
  for at in 0..whole by lanes {
    var values = [[0.0; lanes]; n]
    for i in 0..n { values[i] = load(inputs[i][at..at + lanes], are_floats[i]) }
    known = load(target[at..at + lanes], is_float)
    add_frames<n>(values, known, edit among, edit with_target, edit energy)
  }

  if whole < target.size {
    var values = [[0.0; lanes]; n]
    for i in 0..n { values[i] = load_last(inputs[i][whole..], are_floats[i]) }
    known = load_last(target[whole..], is_float)
    add_frames<n>(values, known, edit among, edit with_target, edit energy)
  }

  // Each lane's time, one vector past its last frame.
  var ends = [0.0; lanes]
  for k in 0..lanes {
    ends[k] = F64(k) + (F64(target.size.round_up(lanes)) - 0.5 * F64(target.size))
  }

  last = @rows - 1
  scale = signals.target().scale
  @pairs[pair_index(last, last)] = [scale * scale * total_of(energy), 0.0, 0.0]
  for a in 0..n {
    scale_a = signals.rows[heard[a]].scale
    @pairs[pair_index(last, heard[a])] = finished(with_target[a], ends, scale_a * scale)
    for b in 0..n {
      if b <= a {
        both = scale_a * signals.rows[heard[b]].scale
        @pairs[pair_index(heard[a], heard[b])] = finished(among[a][b], ends, both)
      }
    }
  }
}

inline fn load(samples: [i32], is_float: Bool) -> Vector {
  require samples.size == lanes

  var values = [0.0; lanes]
  Row { samples, is_float }.each_value(0, lanes, (k, value) => { values[k] = value })
  values
}

inline fn load_last(samples: [i32], is_float: Bool) -> Vector {
  require samples.size < lanes

  var padded = [i32(0); lanes]
  for k, sample in samples { padded[k] = sample }
  load(padded, is_float)
}

inline fn add_frames<n>(
  values: [Vector; n],
  target: Vector,
  edit among: [[Totals; n]; n],
  edit with_target: [Totals; n],
  edit energy: Vector,
) {
  for k in 0..lanes { energy[k] = target[k].mul_add(target[k], energy[k]) }
  for a in 0..n {
    for k in 0..lanes {
      with_target[a][0][k] = values[a][k].mul_add(target[k], with_target[a][0][k])
      with_target[a][1][k] += with_target[a][0][k]
    }

    for b in 0..n {
      if b <= a {
        for k in 0..lanes {
          among[a][b][0][k] = values[a][k].mul_add(values[b][k], among[a][b][0][k])
          among[a][b][1][k] += among[a][b][0][k]
          among[a][b][2][k] += among[a][b][1][k]
        }
      }
    }
  }
}

// A product that's u vectors from the end is in the second total u times, and in the third
// u(u + 1)/2 times. Its time is `ends - lanes * u`.
inline fn finished(totals: Totals, ends: Vector, scale: F64) -> Sums {
  var by_time = [0.0; lanes], by_square = [0.0; lanes]
  for k in 0..lanes {
    back = F64(lanes) * totals[1][k]
    by_time[k] = ends[k].mul_add(totals[0][k], -back)
    by_square[k] = ends[k].mul_add(
      by_time[k] - back,
      F64(lanes * lanes) * totals[2][k].mul_add(2.0, -totals[1][k]),
    )
  }

  [scale * total_of(totals[0]), scale * total_of(by_time), scale * total_of(by_square)]
}

inline fn total_of(row: Vector) -> F64 {
  var half = [0.0; 4]
  for k in 0..4 { half[k] = row[k] + row[k + 4] }
  (half[0] + half[2]) + (half[1] + half[3])
}
