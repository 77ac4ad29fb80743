// Divides a block into stretches, so that each gain is a straight line within each of them.
//
// Pieces are halved for as long as that pays, and neighbors are then joined for as long as that
// pays. That leaves the cuts near the corners of the fader's path, and each is then moved to the
// frame where one side's lines stop fitting and the other's start.

import ./fit { Estimate, Fit, Line }
import ./mixer { Span }
import ./moments { Moments, Row, Signals, piece_size }

const smallest_size = 64

// How far a cut is moved at a time, and the longest piece that may just be a corner.
const reach = 256
const longest_corner = 8192
const short_corner = 64

// What a stretch costs to store, apart from its ramps and its leftover's samples.
const stretch_bits = 56.0

// Halves that cost up to this much more than their whole may still pay once they're halved again.
const lookahead_bits = 150.0

data Piece { moments: Moments, estimate: Estimate }

fn Piece.span(self) -> Span { @moments.span }
fn Piece.bits(self) -> F64 { @estimate.bits + stretch_bits }
fn Piece.missed_energy(self) -> F64 { @estimate.variance * F64(@span().size()) }
fn Piece.blur(self) -> F64 { fit.precision * fit.target_energy(@moments) }
fn Piece.is_exact(self) -> Bool { fit.is_exact(@estimate, @moments) }

// `known` has the moments of every `piece_size` frames, so that they're only summed once.
type Cutter { signals: Signals, known: [Moments], fit: Fit, usual_variance: F64 = 0.0 }

fn Cutter.piece(edit self, take moments: Moments) -> Piece {
  estimate = @fit.estimate_of(moments)
  Piece { moments, estimate }
}

// A piece's lines, which go on beyond it, and the variance of what they miss.
data Side { lines: List<Line>, middle: F64, variance: F64 }

fn Cutter.side(edit self, piece: Piece) -> Side {
  @fit.match_estimate(piece.moments, piece.estimate)
  Side { lines: @fit.lines(), middle: piece.span().middle(), variance: @fit.estimate.variance }
}

fn Cutter.moments(self, span: Span) -> Moments {
  first = span.start.ceil_div(piece_size)
  last = if span.end == @signals.frames() { @known.size } else { span.end / piece_size }
  if first >= last { return Moments.of(@signals, span) }
  var sum = copy @known[first]
  if span.start < sum.span.start {
    sum = Moments.of(@signals, Span { start: span.start, end: sum.span.start }).joined(sum)
  }

  for next in @known[first + 1..last] { sum = sum.joined(next) }
  if sum.span.end == span.end { return sum }
  rest = Moments.of(@signals, Span { start: sum.span.end, end: span.end })
  sum.joined(rest)
}

fn Cutter.piece_at(edit self, span: Span) -> Piece { @piece(@moments(span)) }

// Returns the moments of each stretch, in order.
pub fn stretches(signals: Signals) -> List<Moments> {
  known = spans_of(signals, piece_size).map(span => Moments.of(signals, span))
  var cutter = Cutter { signals, known, fit: Fit() }, pieces = List<Piece>()
  firsts = known.chunks(2).map(parts => cutter.piece(sum_of(parts)))
  cutter.usual_variance = firsts
      .map(piece => piece.estimate.variance)
      .sorted_by(variance => variance)
      .get(firsts.size / 2)
    else 0.0
  for i, first in take firsts {
    _ = cutter.add_halved(first, known[2 * i..].first_items(2), edit pieces)
  }

  pieces = cutter.joined(pieces)
  pieces = cutter.without_corners(pieces)
  pieces = cutter.with_cuts_moved(pieces)
  var all = List<Moments>()
  for piece in take cutter.joined(pieces) { all.push(take piece.moments) }
  all
}

pub data RoughFit { missed: List<i32>, bits: F64 }

// Fits pieces of a fixed size, which is quick, and shows what the inputs can't explain. The first
// `inputs` rows are fitted to each of the others, so the sums among them are only found once.
pub fn rough_fits(signals: Signals, inputs: Size) -> List<RoughFit> {
  targets = signals.rows[inputs..]
  var fits = targets.map(row => RoughFit { missed: List.filled(row.samples.size, 0), bits: 0.0 })
  var solver = Fit()
  for span in spans_of(signals, 1024) {
    all = Moments.of(signals, span)
    for i, edit rough in fits {
      rough.bits += solver.solve(all.with_target(inputs, inputs + i)).bits
      side = Side {
        lines: solver.lines(),
        middle: span.middle(),
        variance: solver.estimate.variance,
      }

      store_missed(signals, targets[i], side, span, edit rough.missed)
    }
  }

  for edit rough in fits {
    for frame in signals.skipped { rough.missed[frame] = 0 }
  }

  fits
}

// What some lines miss of one row, if they were fitted to all of it.
pub fn missed_by(signals: Signals, row: Size, lines: [Line]) -> List<i32> {
  span = Span { start: 0, end: signals.frames() }
  var samples = List.filled(span.size(), i32(0))
  side = Side { lines, middle: span.middle(), variance: 1.0 }
  store_missed(signals, signals.rows[row], side, span, edit samples)
  samples
}

simd fn store_missed(signals: Signals, target: Row, side: Side, span: Span, edit samples: [i32]) {
  each_run(span, (start, count) => {
    misses = missed(signals, target, side, start, count)
    edit out = samples[start..start + count]
    for k in 0..count {
      out[k] = i32(misses[k].round_half_even().to_int_clamped(-(1 << 30), 1 << 30))
    }
  })
}

fn spans_of(signals: Signals, size: Size) -> List<Span> {
  frames = signals.frames()
  List.filled_by(frames.ceil_div(size), i => Span {
    start: i * size,
    end: min((i + 1) * size, frames),
  })
}

fn sum_of(parts: [Moments]) -> Moments {
  var sum = copy parts[0]
  for part in parts[1..] { sum = sum.joined(part) }
  sum
}

// Adds the cheapest way to halve a piece over and over, and returns its bits. `parts` add up to it.
fn Cutter.add_halved(
  edit self,
  take piece: Piece,
  parts: [Moments],
  edit pieces: List<Piece>,
) -> F64 {
  whole_bits = piece.bits()
  span = piece.span()
  if span.size() >= 2 * smallest_size and not piece.is_exact() {
    if parts.size == 1 { return @add_halved(piece, @parts_of(span), edit pieces) }
    (left_parts, right_parts) = (parts[..parts.size / 2], parts[parts.size / 2..])
    left = @piece(sum_of(left_parts))
    right = @piece(sum_of(right_parts))

    // Steady noise has nothing for shorter pieces to find.
    is_steady = piece.estimate.variance.is_near(@usual_variance, 0.15 * @usual_variance)
    if left.bits() + right.bits() < whole_bits + if is_steady { 0.0 } else { lookahead_bits } {
      before = pieces.size
      bits =
        @add_halved(left, left_parts, edit pieces) + @add_halved(right, right_parts, edit pieces)
      if bits < whole_bits { return bits }
      pieces.truncate(before)
    }
  }

  pieces.push(piece)
  whole_bits
}

// One pass over the samples serves for several halvings.
fn Cutter.parts_of(self, span: Span) -> List<Moments> {
  count = if span.size() >= 32 * smallest_size {
    8
  } else if span.size() >= 4 * smallest_size {
    4
  } else {
    2
  }

  List.filled_by(count, i => Moments.of(@signals, Span {
    start: span.start + i * span.size() / count,
    end: span.start + (i + 1) * span.size() / count,
  }))
}

// What some neighboring pieces add up to.
data Total { frames: Int, bits: F64, missed_energy: F64, blur: F64, is_exact: Bool }

fn Piece.total(self) -> Total {
  Total {
    frames: @span().size(),
    bits: @bits(),
    missed_energy: @missed_energy(),
    blur: @blur(),
    is_exact: @is_exact(),
  }
}

fn Total.plus(self, piece: Piece) -> Total {
  Total {
    frames: @frames + piece.span().size(),
    bits: @bits + piece.bits(),
    missed_energy: @missed_energy + piece.missed_energy(),
    blur: @blur + piece.blur(),
    is_exact: @is_exact and piece.is_exact(),
  }
}

// Whether to replace some pieces with one fewer.
fn is_better(fewer: Total, more: Total) -> Bool {
  if not fewer.bits < more.bits { return false }
  if not more.is_exact { return true }

  // An exact fit leaves almost only zeros, and there a slight error costs far more than its
  // variance suggests: it tips a share of the samples into rounding the other way, at about 10 bits
  // each. So allow only what chance and blur explain, and a few misses more.
  excess = fewer.missed_energy - more.missed_energy - 0.5 * more.blur - 2.5
  misses = 0.8 * (F64(more.frames) * max(excess, 0.0)).sqrt()
  10.0 * misses < 4.0 * stretch_bits
}

// Joins pairs in passes, so that pieces grow evenly and a long one can't swallow a short misfit.
fn Cutter.joined(edit self, take unjoined: List<Piece>) -> List<Piece> {
  // Two pieces that have both sat out a pass have already been tried together.
  var pieces = unjoined, is_new = List.filled(pieces.size, true)
  while is_new.has(true) {
    var next = List<Piece>(), next_is_new = List<Bool>(), was_new = false
    for i, piece in take pieces {
      if next.last() is some(last) and not next_is_new[next.size - 1] and (was_new or is_new[i]) {
        both = @piece(last.moments.joined(piece.moments))
        if is_better(both.total(), last.total().plus(piece)) {
          next[next.size - 1] = both
          next_is_new[next.size - 1] = true
          continue
        }
      }

      next.push(piece)
      next_is_new.push(false)
      was_new = is_new[i]
    }

    pieces = next
    is_new = next_is_new
  }

  pieces
}

// A piece with a corner in it fits neither neighbor as a whole, but each can take its own side.
fn Cutter.without_corners(edit self, take pieces: List<Piece>) -> List<Piece> {
  var kept = List<Piece>()
  for piece in take pieces {
    if kept.size >= 2
        and @shared_out(kept[kept.size - 2], kept[kept.size - 1], piece) is some((left, right)) {
      kept.truncate(kept.size - 2)
      kept.push(left)
      kept.push(right)
    } else {
      kept.push(piece)
    }
  }

  kept
}

fn Cutter.shared_out(edit self, left: Piece, middle: Piece, right: Piece) -> (Piece, Piece)? {
  span = middle.span()
  if not 2 <= span.size() <= longest_corner { return none }
  if not (left.is_exact() and right.is_exact()) and span.size() > short_corner { return none }
  (before, after) = (@side(left), @side(right))
  cut = best_cut(@signals, before, after, Span { start: span.start + 1, end: span.end })
  new_left = @piece(left.moments.joined(@moments(Span { start: span.start, end: cut })))
  new_right = @piece(@moments(Span { start: cut, end: span.end }).joined(right.moments))
  if not is_better(new_left.total().plus(new_right), left.total().plus(middle).plus(right)) {
    return none
  }

  (new_left, new_right)
}

fn Cutter.with_cuts_moved(edit self, take pieces: List<Piece>) -> List<Piece> {
  if pieces.size < 2 { return pieces }
  var spans = pieces.map(piece => piece.span()), left = @side(pieces[0])
  for i in 1..pieces.size {
    start = max(spans[i].start - reach, spans[i - 1].start + 1)
    choices = Span { start, end: min(spans[i].start + reach, spans[i].end) }
    right = @side(pieces[i])
    cut = best_cut(@signals, left, right, choices)
    left = right
    spans[i - 1].end = cut
    spans[i].start = cut
  }

  var moved = List<Piece>()
  for i, piece in take pieces {
    moved.push(if piece.span() == spans[i] { piece } else { @piece_at(spans[i]) })
  }

  moved
}

const lanes = 8
const run_size = 4 * lanes

// Returns the frame among `choices` at which it's cheapest to go from left's lines to right's.
simd fn best_cut(signals: Signals, left: Side, right: Side, choices: Span) -> Size {
  // How much less likely each frame is if it's left's.
  var costs = List.filled(choices.size(), 0.0)
  (left_weight, right_weight) = (1.0 / left.variance, 1.0 / right.variance)
  target = signals.target()
  floor = (left.variance * right_weight).ln()
  each_run(choices, (start, count) => {
    (lefts, rights) =
      (missed(signals, target, left, start, count), missed(signals, target, right, start, count))
    var run = [0.0; run_size]
    for k in 0..run_size {
      run[k] = (left_weight * lefts[k]).mul_add(
        lefts[k],
        (-right_weight * rights[k]).mul_add(rights[k], floor),
      )
    }

    edit out = costs[start - choices.start..start - choices.start + count]
    for k in 0..count { out[k] = run[k] }
  })

  for frame in signals.skipped_in(choices) { costs[frame - choices.start] = floor }

  choices.start + cheapest_count(costs)
}

// How many of the first costs have the least sum, short of all of them.
inline fn cheapest_count(costs: [F64]) -> Size {
  // The best start of a run is found first. No sum within a run can be below its `bound`.
  var runs = List<(F64, F64)>(), count: Size = 0, least = 0.0, total = 0.0, at: Size = 0
  runs.reserve(costs.size / run_size + 1)
  while at + run_size < costs.size {
    run = costs[at..at + run_size]
    runs.push((total, total + sum_of_run(run, cost => if cost < 0.0 { cost } else { 0.0 })))
    total += sum_of_run(run, cost => cost)
    at += run_size
    count = if total < least { at } else { count }
    least = if total < least { total } else { least }
  }

  runs.push((total, -F64.infinity()))
  for number, (before, bound) in runs {
    if not bound < least { continue }
    total = before
    for i in number * run_size..min((number + 1) * run_size, costs.size - 1) {
      total += costs[i]
      count = if total < least { i + 1 } else { count }
      least = if total < least { total } else { least }
    }
  }

  count
}

inline fn sum_of_run(run: [F64], part: fn(F64) -> F64) -> F64 {
  require run.size == run_size

  var half = [0.0; lanes], quarter = [0.0; 4]
  for k in 0..lanes {
    half[k] =
      (part(run[k]) + part(run[lanes + k])) + (part(run[2 * lanes + k]) + part(run[3 * lanes + k]))
  }

  for k in 0..4 { quarter[k] = half[k] + half[4 + k] }
  (quarter[0] + quarter[2]) + (quarter[1] + quarter[3])
}

// Covers a span with runs, given by their start and size. The last may overlap the one before it.
inline fn each_run(span: Span, visit: fn(Size, Size)) {
  if span.size() < run_size {
    visit(span.start, span.size())
  } else {
    for start in span.start..span.end by run_size {
      visit(min(start, span.end - run_size), run_size)
    }
  }
}

// What a side's lines miss of a target, in a run.
inline fn missed(
  signals: Signals,
  target: Row,
  side: Side,
  start: Size,
  count: Size,
) -> [F64; run_size] {
  require count <= run_size

  var misses = [0.0; run_size], times = [0.0; run_size]
  target.each_value(start, count, (k, value) => { misses[k] = target.scale * value })
  for k in 0..run_size { times[k] = (F64(start) - side.middle) + F64(k) }
  for line in side.lines {
    row = signals.rows[line.row]
    (level, slope) = (-row.scale * line.level, -row.scale * line.slope)
    row.each_value(start, count, (k, value) => {
      misses[k] = slope.mul_add(times[k], level).mul_add(value, misses[k])
    })
  }

  misses
}
