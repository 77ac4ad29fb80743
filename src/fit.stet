// Fits one straight ramp for each input that helps to explain a span, by least squares.
//
// An input offers two terms: term 2i is input i times a level, and term 2i + 1 is input i times a
// slope. Terms are chosen greedily, by a Cholesky factorization that pivots on whichever explains
// most. That takes little time when there are many inputs and few of them matter.

import ./mixer { Places, Ramp }
import ./moments { Moments }

// The gain of an input's row is `level + slope * t`, where t counts from the span's middle.
pub data Line { row: Size, level: F64, slope: F64 }

// `variance` is that of the leftover, and `bits` estimates the size of the ramps and the leftover.
pub data Estimate { variance: F64, bits: F64 }

// A chosen term, the target's entry for it in the factor, and what's left of the target after it.
data Step { term: Size, projection: F64, variance: F64 }

// Room for a fit, and its result. It's used again for the next, so that fitting doesn't allocate.
// Each step has a column of the Cholesky factor, with an entry for every term. `energy` and
// `shared` are what's left of each term's energy, and of its product with the target, after the
// steps.
// A term is only taken if it explains `bar` times the variance.
pub type Fit {
  steps: List<Step> = [],
  columns: List<F64> = [],
  energy: List<F64> = [],
  shared: List<F64> = [],
  is_open: List<Bool> = [],
  bar: F64 = promising,
  pub readonly estimate: Estimate = Estimate { variance: 0.0, bits: 0.0 },
}

pub fn Fit.new() -> Fit { Fit {} }

// Sums of floats are only good to about this share of the target's energy.
pub const precision = 1.0 / F64(1 << 48)

// An input that's this close to a sum of the chosen ones can't be told apart from it.
const smallest_pivot = 4.0 * precision

// Keeps the logarithm of a perfect fit finite. It's well below the 1/12 that rounding leaves.
const smallest_variance = 0.01

// What a term costs to store, apart from its significant bits.
const term_bits = 14.0

// In units of the leftover's variance, a useless term explains 1 on average. The search looks at a
// term that explains `promising`, and one that explains `significant` has paid for its bits.
const promising = 6.0
const significant = 22.0

// A term that explains this much pays for itself, and for any weak ones before it.
const decisive = 400.0

fn term_count(moments: Moments) -> Size { 2 * (moments.rows - 1) }

pub fn target_energy(moments: Moments) -> F64 {
  moments.between(moments.rows - 1, moments.rows - 1)[0]
}

// Whether a fit misses no more than rounding would explain.
pub fn is_exact(estimate: Estimate, moments: Moments) -> Bool {
  (estimate.variance - 0.11) * F64(moments.span.size()) < precision * target_energy(moments)
}

// The part of a fit's variance that can't be put down to errors in the sums.
pub fn noise(estimate: Estimate, moments: Moments) -> F64 {
  estimate.variance - 2.0 * precision * target_energy(moments) / F64(moments.span.size())
}

// The estimate for a fit with no terms.
pub fn unfitted(moments: Moments) -> Estimate {
  variance = variance_of(moments, target_energy(moments))
  Estimate { variance, bits: 0.5 * F64(moments.span.size()) * log2(variance) }
}

inline fn variance_of(moments: Moments, missed_energy: F64) -> F64 {
  blurred = max(missed_energy, 0.0) + precision * target_energy(moments)
  blurred / F64(moments.span.size()) + smallest_variance
}

// A term with no more energy than this left is only errors in the sums. A slope's are as large as
// if all of its input were at the span's ends.
inline fn least_energy(moments: Moments, row: Size, is_slope: Bool) -> F64 {
  size = F64(moments.span.size())
  smallest_pivot * moments.between(row, row)[0] * if is_slope { size * size } else { 1.0 }
}

// For a positive number, this is good to 1e-7, and much quicker than the exact one.
inline fn log2(value: F64) -> F64 {
  bits = Int.wrap(value.bits())
  exponent = (bits -% 0x3fe6_a09e_667f_3bcd) >> 52
  near_one = F64.from_bits(u64.wrap(bits -% (exponent <<% 52)))
  z = (near_one - 1.0) / (near_one + 1.0)
  square = z * z
  series = square.mul_add(1.0 / 7.0, 0.2).mul_add(square * square, square.mul_add(1.0 / 3.0, 1.0))
  (z * (2.0 / 0.693_147_180_559_945_3)).mul_add(series, F64(exponent))
}

// The most inputs that are estimated without choosing among their terms.
const most_in_order = 4

// Like `solve`, but it leaves no lines. With few inputs it just takes every term in order, which is
// several times quicker, and at worst charges for a term that a choice would have left out.
pub simd fn Fit.estimate_of(edit self, moments: Moments) -> Estimate {
  var heard = [0; most_in_order], count = 0
  for row in 0..moments.rows - 1 {
    if moments.between(row, row)[0] == 0.0 { continue }
    if count < most_in_order { heard[count] = row }
    count += 1
  }

  match if moments.span.size() >= 4 * count { count } else { -1 } {
    0 => unfitted(moments)
    1 => estimate_in_order<1>(moments, heard)
    2 => estimate_in_order<2>(moments, heard)
    3 => estimate_in_order<3>(moments, heard)
    4 => estimate_in_order<4>(moments, heard)
    else => @solve(moments)
  }
}

const lanes = 2 * most_in_order

// Each term has a row of its products with the others. The levels come first, and then the slopes.
inline fn estimate_in_order<n>(moments: Moments, heard: [Int; most_in_order]) -> Estimate {
  require n <= most_in_order

  var products = [[0.0; lanes]; lanes], shared = [0.0; lanes], least = [0.0; lanes]
  for a in 0..n {
    with_target = moments.between(moments.rows - 1, heard[a])
    (shared[a], shared[n + a]) = (with_target[0], with_target[1])
    for b in 0..n {
      if b <= a {
        sums = moments.between(heard[a], heard[b])
        (products[a][b], products[n + a][n + b]) = (sums[0], sums[2])
        (products[n + a][b], products[n + b][a]) = (sums[1], sums[1])
      }
    }

    (least[a], least[n + a]) =
      (least_energy(moments, heard[a], false), least_energy(moments, heard[a], true))
  }

  var explained = [0.0; lanes], missed = target_energy(moments)
  for term in 0..2 * n {
    inverse = if products[term][term] > least[term] { 1.0 / products[term][term] } else { 0.0 }
    explained[term] = shared[term] * shared[term] * inverse
    missed -= explained[term]
    for a in 0..2 * n {
      if a > term {
        weight = -products[a][term] * inverse
        shared[a] = weight.mul_add(shared[term], shared[a])
        for b in 0..2 * n {
          if term < b <= a {
            products[a][b] = weight.mul_add(products[b][term], products[a][b])
          }
        }
      }
    }
  }

  // A term that doesn't pay for itself is given back.
  bar = significant * variance_of(moments, missed)
  var count = 0.0, heights = 1.0
  for term in 0..2 * n {
    pays = explained[term] > bar
    missed += if pays { 0.0 } else { explained[term] }
    count += if pays { 1.0 } else { 0.0 }
    heights *= if pays { explained[term] } else { 1.0 }
  }

  variance = variance_of(moments, missed)
  bits = 0.5 * (F64(moments.span.size()) - count) * log2(variance)
    + term_bits * count
    + 0.5 * log2(heights)
  Estimate { variance, bits }
}

pub fn Fit.solve(edit self, moments: Moments) -> Estimate { @solve_among(moments, _ => true) }

// An input that's nearly right can hide the real ones, since those only help all together. So if
// the fit falls short of what `estimate_of` found, this takes every term, and then drops the
// needless.
pub fn Fit.match_estimate(edit self, moments: Moments, expected: Estimate) {
  if @solve(moments).bits < expected.bits + 2.0 * term_bits { return }
  @bar = 0.0
  @factorize(moments)
  @make_lean(moments)
}

// Takes every term. In a short span, `solve` can miss those that only help all together.
pub fn Fit.solve_fully(edit self, moments: Moments) -> Estimate {
  @bar = 0.0
  @is_open = List.filled(term_count(moments), true)
  @factorize(moments)
  @estimate
}

// Uses only some of the rows.
pub inline fn Fit.solve_among(
  edit self,
  moments: Moments,
  is_allowed: fn(Size) -> Bool,
) -> Estimate {
  @bar = promising
  @is_open.clear()
  for term in 0..term_count(moments) { @is_open.push(is_allowed(term / 2)) }
  @factorize(moments)
  @estimate
}

simd fn Fit.factorize(edit self, moments: Moments) {
  terms = @is_open.size
  @steps.clear()
  @energy.grow_to(terms, 0.0)
  @shared.grow_to(terms, 0.0)
  edit energy = @energy[..terms]
  edit shared = @shared[..terms]
  for row in 0..terms / 2 {
    own = moments.between(row, row)
    with_target = moments.between(moments.rows - 1, row)
    (energy[2 * row], energy[2 * row + 1]) = (own[0], own[2])
    (shared[2 * row], shared[2 * row + 1]) = (with_target[0], with_target[1])
  }

  var missed = target_energy(moments), variance = variance_of(moments, missed)
  while @steps.size < moments.span.size() / 2 {
    // An input's slope is only offered once its level has been taken, which leaves that no energy.
    var choice = -1, most = @bar * variance
    for row in 0..terms / 2 {
      is_slope = energy[2 * row] == taken
      term = 2 * row + Int(is_slope)
      if not @is_open[term] { continue }
      if not energy[term] > least_energy(moments, row, is_slope) { continue }

      explained = shared[term] * shared[term] / energy[term]
      choice = if explained > most { term } else { choice }
      most = if explained > most { explained } else { most }
    }

    if choice < 0 { break }
    done = @steps.size * terms
    @columns.grow_to(done + terms, 0.0)
    projection = eliminate(
      moments,
      choice,
      @columns[..done],
      edit @columns[done..done + terms],
      edit energy,
      edit shared,
    )
    missed -= most
    variance = variance_of(moments, missed)
    @steps.push(Step { term: choice, projection, variance })
  }

  @drop_weak_steps(moments)
}

// Stands for the energy of a term that has been chosen.
const taken = -F64.infinity()

// Takes a term's share out of every other term, and returns its projection.
inline fn eliminate(
  moments: Moments,
  term: Size,
  earlier: [F64],
  edit column: [F64],
  edit energy: [F64],
  edit shared: [F64],
) -> F64 {
  require column.size == energy.size, shared.size == energy.size, term < energy.size

  pivot = energy[term].sqrt()
  inverse = 1.0 / pivot
  projection = shared[term] * inverse
  for row in 0..column.size / 2 {
    sums = moments.between(row, term / 2)
    var level = sums[term % 2], slope = sums[term % 2 + 1]
    for start in 0..earlier.size by column.size {
      weight = earlier[start + term]
      level = weight.mul_add(-earlier[start + 2 * row], level)
      slope = weight.mul_add(-earlier[start + 2 * row + 1], slope)
    }

    for i, entry in [level * inverse, slope * inverse] {
      column[2 * row + i] = entry
      energy[2 * row + i] -= entry * entry
      shared[2 * row + i] -= entry * projection
    }
  }

  (column[term], energy[term]) = (pivot, taken)
  projection
}

// Keeps as many of the first steps as take the fewest bits.
fn Fit.drop_weak_steps(edit self, moments: Moments) {
  var best_count = @steps.size
  @estimate = @estimate_for(moments, best_count)
  for count in reverse 0..@steps.size {
    dropped = @steps[count]
    if dropped.projection * dropped.projection > decisive * dropped.variance { break }
    fewer = @estimate_for(moments, count)
    if fewer.bits <= @estimate.bits { (best_count, @estimate) = (count, fewer) }
  }

  @steps.truncate(best_count)
}

// Each term costs half the logarithm of how far it stands above the leftover.
fn Fit.estimate_for(self, moments: Moments, count: Size) -> Estimate {
  if count == 0 { return unfitted(moments) }
  variance = @steps[count - 1].variance
  var bits = 0.5 * F64(moments.span.size()) * log2(variance) + term_bits * F64(count)
  var heights = 1.0
  for step in @steps[..count] {
    heights *= max(step.projection * step.projection / variance, 1.0)
    if heights > 1e200 { (bits, heights) = (bits + 0.5 * log2(heights), 1.0) }
  }

  Estimate { variance, bits: bits + 0.5 * log2(heights) }
}

// The factor's entry for one step's term, in another's column.
inline fn Fit.entry(self, column: Size, step: Size) -> F64 {
  @columns[column * @is_open.size + @steps[step].term]
}

// Returns each step's coefficient, by back substitution.
fn Fit.coefficients(self) -> List<F64> {
  var solved = List.filled(@steps.size, 0.0)
  for i, step in reverse @steps {
    var rest = step.projection
    for j in i + 1..@steps.size { rest -= @entry(i, j) * solved[j] }
    solved[i] = rest / @entry(i, i)
  }

  solved
}

// Returns the lines in order of row.
pub fn Fit.lines(self) -> List<Line> {
  var lines = List.filled_by(@is_open.size / 2, row => Line { row, level: 0.0, slope: 0.0 })
  for i, coefficient in @coefficients() {
    term = @steps[i].term
    if term % 2 == 0 {
      lines[term / 2].level = coefficient
    } else {
      lines[term / 2].slope = coefficient
    }
  }

  lines.retain(line => line.level != 0.0 or line.slope != 0.0)
  lines
}

// Drops any early choice that the later ones made needless.
pub fn Fit.make_lean(edit self, moments: Moments) {
  while @needless_term() is some(needless) {
    for edit is_open in @is_open { is_open = false }
    for step in @steps { @is_open[step.term] = step.term != needless }
    @factorize(moments)
  }
}

fn Fit.needless_term(self) -> Size? {
  var needless: Size? = none, least = significant * @estimate.variance
  var room = List.filled(@steps.size, 0.0)
  for i, coefficient in @coefficients() {
    term = @steps[i].term
    if term % 2 == 0 and @steps.any(step => step.term == term + 1) { continue }
    loss = coefficient * coefficient / @inverse_diagonal(i, edit room)
    if loss < least { (needless, least) = (term, loss) }
  }

  needless
}

// The entry (i, i) of the inverse of the chosen terms' products, by forward substitution.
fn Fit.inverse_diagonal(self, i: Size, edit solved: [F64]) -> F64 {
  var total = 0.0
  for j in i..@steps.size {
    var rest = if j == i { 1.0 } else { 0.0 }
    for k in i..j { rest -= @entry(k, j) * solved[k] }
    solved[j] = rest / @entry(j, j)
    total += solved[j] * solved[j]
  }

  total
}

// Returns the fitted ramps, each with as many places as the fit is sure of. `inputs` has the input
// that each row stands for.
pub fn Fit.ramps(edit self, moments: Moments, inputs: [Size]) -> List<Ramp> {
  expected = @estimate_of(moments)
  @match_estimate(moments, expected)
  @make_lean(moments)
  variance = max(noise(@estimate, moments), 0.05)
  @lines().filter_map(line => {
    // The last place is the first that's under twice the standard error.
    var places: Places = 0, error = 4.0 * variance / moments.between(line.row, line.row)[0]
    while places < 15 and error < 1.0 { (places, error) = (places + 1, 100.0 * error) }
    change = line.slope * F64(moments.span.size())
    Ramp.near(inputs[line.row], line.level - 0.5 * change, change, places)
  })
}
