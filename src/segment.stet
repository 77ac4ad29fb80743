// Divides a block into stretches, so that each gain is a straight line within each of them.
//
// Short pieces are halved for as long as that pays, and neighbors are then joined for as long as
// that pays. That leaves the cuts near the corners of the fader's path, and each is then moved to
// the frame where one side's lines stop fitting and the other's start.

import ./fit { Fit, Line }
import ./mixer { Span }
import ./moments { Moments, Signals }

const first_size = 1024
const smallest_size = 32

// How far a cut is moved at a time, and the longest piece that may just be a corner.
const reach = 1024
const longest_corner = 8192

// What a stretch costs to store, apart from its ramps and its leftover's samples.
const stretch_bits = 48.0

data Piece { moments: Moments, fit: Fit }

fn Piece.new(take moments: Moments) -> Piece {
  fit = Fit.of(moments)
  Piece { moments, fit }
}

fn Piece.at(signals: Signals, span: Span) -> Piece { Piece(Moments.of(signals, span)) }
fn Piece.span(self) -> Span { @moments.span }
fn Piece.bits(self) -> F64 { @fit.bits + stretch_bits }
fn Piece.missed_energy(self) -> F64 { @fit.variance * F64(@span().size()) }
fn Piece.blur(self) -> F64 { fit.precision * fit.target_energy(@moments) }

// Whether the lines miss no more than rounding would explain.
fn Piece.is_exact(self) -> Bool { @missed_energy() < 0.11 * F64(@span().size()) + @blur() }

// Returns the moments of each stretch, in order.
pub fn stretches(signals: Signals) -> List<Moments> {
  var pieces = List<Piece>()
  for span in first_spans(signals) { add_halved(signals, Piece.at(signals, span), edit pieces) }
  for _ in 0..2 {
    pieces = with_cuts_moved(signals, without_corners(signals, joined(pieces)))
  }

  joined(pieces).map(piece => piece.moments)
}

pub data RoughFit { missed: List<F64>, bits: F64 }

// Fits pieces of a fixed size, which is quick, and shows what the inputs can't explain.
pub fn rough_fit(signals: Signals) -> RoughFit {
  var rough = RoughFit { missed: [], bits: 0.0 }
  for span in first_spans(signals) {
    piece = Piece.at(signals, span)
    rough.missed.append(missed(signals, piece.fit.lines(), span, span))
    rough.bits += piece.fit.bits
  }

  rough
}

fn first_spans(signals: Signals) -> List<Span> {
  frames = signals.rows[0].size
  List.filled_by(frames.ceil_div(first_size), i => Span {
    start: i * first_size,
    end: min((i + 1) * first_size, frames),
  })
}

fn add_halved(signals: Signals, take piece: Piece, edit pieces: List<Piece>) {
  if piece.span().size() >= 2 * smallest_size and not piece.is_exact() {
    (left_span, right_span) = piece.span().halves()
    left = Piece.at(signals, left_span)
    right = Piece.at(signals, right_span)
    if left.bits() + right.bits() < piece.bits() {
      add_halved(signals, left, edit pieces)
      add_halved(signals, right, edit pieces)
      return
    }
  }

  pieces.push(piece)
}

// What some neighboring pieces add up to.
data Total { frames: Int, bits: F64, missed_energy: F64, blur: F64, is_exact: Bool }

fn Piece.total(self) -> Total {
  Total {
    frames: @span().size(),
    bits: @bits(),
    missed_energy: @missed_energy(),
    blur: @blur(),
    is_exact: @is_exact(),
  }
}

fn Total.plus(self, piece: Piece) -> Total {
  Total {
    frames: @frames + piece.span().size(),
    bits: @bits + piece.bits(),
    missed_energy: @missed_energy + piece.missed_energy(),
    blur: @blur + piece.blur(),
    is_exact: @is_exact and piece.is_exact(),
  }
}

// Whether to replace some pieces with one fewer.
fn is_better(fewer: Total, more: Total) -> Bool {
  if not fewer.bits < more.bits { return false }
  if not more.is_exact { return true }

  // An exact fit leaves almost only zeros, and there a slight error costs far more than its
  // variance suggests: it tips a share of the samples into rounding the other way, at about 10 bits
  // each. So allow only what chance and blur explain, and a few misses more.
  excess = fewer.missed_energy - more.missed_energy - 0.5 * more.blur - 2.5
  misses = 0.8 * (F64(more.frames) * max(excess, 0.0)).sqrt()
  10.0 * misses < 4.0 * stretch_bits
}

// Joins pairs in passes, so that pieces grow evenly and a long one can't swallow a short misfit.
fn joined(take unjoined: List<Piece>) -> List<Piece> {
  // Two pieces that have both sat out a pass have already been tried together.
  var pieces = unjoined, is_new = List.filled(pieces.size, true)
  while is_new.has(true) {
    var next = List<Piece>(), next_is_new = List<Bool>(), was_new = false
    for i, piece in take pieces {
      if next.last() is some(last) and not next_is_new[next.size - 1] and (was_new or is_new[i]) {
        both = Piece(last.moments.joined(piece.moments))
        if is_better(both.total(), last.total().plus(piece)) {
          next[next.size - 1] = both
          next_is_new[next.size - 1] = true
          continue
        }
      }

      next.push(piece)
      next_is_new.push(false)
      was_new = is_new[i]
    }

    pieces = next
    is_new = next_is_new
  }

  pieces
}

// A piece with a corner in it fits neither neighbor as a whole, but each can take its own side.
fn without_corners(signals: Signals, take pieces: List<Piece>) -> List<Piece> {
  var kept = List<Piece>()
  for piece in take pieces {
    if kept.size >= 2
        and shared_out(signals, kept[kept.size - 2], kept[kept.size - 1], piece)
          is some((left, right)) {
      kept.truncate(kept.size - 2)
      kept.push(left)
      kept.push(right)
    } else {
      kept.push(piece)
    }
  }

  kept
}

fn shared_out(signals: Signals, left: Piece, middle: Piece, right: Piece) -> (Piece, Piece)? {
  span = middle.span()
  if not 2 <= span.size() <= longest_corner { return none }
  cut = best_cut(signals, left, right, Span { start: span.start + 1, end: span.end })
  new_left = Piece(left.moments.joined(Moments.of(signals, Span { start: span.start, end: cut })))
  new_right = Piece(Moments.of(signals, Span { start: cut, end: span.end }).joined(right.moments))
  if not is_better(new_left.total().plus(new_right), left.total().plus(middle).plus(right)) {
    return none
  }

  (new_left, new_right)
}

fn with_cuts_moved(signals: Signals, take pieces: List<Piece>) -> List<Piece> {
  var spans = pieces.map(piece => piece.span())
  for i in 1..pieces.size {
    start = max(spans[i].start - reach, spans[i - 1].start + 1)
    choices = Span { start, end: min(spans[i].start + reach, spans[i].end) }
    cut = best_cut(signals, pieces[i - 1], pieces[i], choices)
    spans[i - 1].end = cut
    spans[i].start = cut
  }

  var moved = List<Piece>()
  for i, piece in take pieces {
    moved.push(if piece.span() == spans[i] { piece } else { Piece.at(signals, spans[i]) })
  }

  moved
}

// Returns the frame among `choices` at which it's cheapest to go from left's lines to right's.
fn best_cut(signals: Signals, left: Piece, right: Piece, choices: Span) -> Size {
  left_costs = costs(signals, left, choices)
  right_costs = costs(signals, right, choices)
  var cut = choices.start, least = 0.0, cost = 0.0
  for i in 1..choices.size() {
    cost += left_costs[i - 1] - right_costs[i - 1]
    if cost < least { (cut, least) = (choices.start + i, cost) }
  }

  cut
}

// How unlikely each frame of the span would be, if the piece's lines went on through it.
fn costs(signals: Signals, piece: Piece, span: Span) -> List<F64> {
  variance = piece.fit.variance
  floor = variance.ln()
  missed(signals, piece.fit.lines(), piece.span(), span).map(miss => floor + miss * miss / variance)
}

// What lines that were fitted to one span miss in another.
simd fn missed(signals: Signals, lines: [Line], fitted: Span, span: Span) -> List<F64> {
  var missed = copy signals.rows[signals.rows.size - 1][span.start..span.end]
  first_time = F64(span.start) - fitted.middle()
  for line in lines {
    samples = signals.rows[line.row][span.start..span.end]
    for i, edit miss in missed {
      miss -= (line.level + line.slope * (first_time + F64(i))) * samples[i]
    }
  }

  missed
}
