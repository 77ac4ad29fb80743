// Fits one straight ramp for each input that helps to explain a span, by least squares.
//
// An input offers two terms: term 2i is input i times a level, and term 2i + 1 is input i times a
// slope. Terms are chosen greedily, by a Cholesky factorization that pivots on whichever explains
// most. That takes little time when there are many inputs and few of them matter.

import ./mixer { Ramp }
import ./moments { Moments }

// The gain of an input's row is `level + slope * t`, where t counts from the span's middle.
pub data Line { row: Size, level: F64, slope: F64 }

// A chosen term. `column` is its column of the Cholesky factor, with an entry for every term, and
// `projection` is the target's entry.
data Step { term: Size, column: List<F64>, projection: F64 }

// `variance` is that of the leftover, and `bits` estimates the size of the ramps and the leftover.
pub type Fit { steps: List<Step>, pub readonly variance: F64, pub readonly bits: F64 }

// Sums of floats are only good to about this share of the target's energy.
pub const precision = 1.0 / F64(1 << 48)

// An input that's this close to a sum of the chosen ones can't be told apart from it.
const smallest_pivot = 4.0 * precision

// Keeps the logarithm of a perfect fit finite. It's well below the 1/12 that rounding leaves.
const smallest_variance = 0.01

// What a term costs to store, apart from its significant bits.
const term_bits = 14.0

// In units of the leftover's variance, a useless term explains 1 on average. The search looks at a
// term that explains `promising`, and one that explains `significant` has paid for its bits.
const promising = 6.0
const significant = 22.0

pub fn Fit.of(moments: Moments) -> Fit {
  Fit.among(moments, List.filled(term_count(moments), true))
}

fn term_count(moments: Moments) -> Size { 2 * (moments.rows - 1) }

// The sum of the products of two terms. The target counts as the level of the last row.
fn product(moments: Moments, a: Int, b: Int) -> F64 { moments.between(a / 2, b / 2)[a % 2 + b % 2] }

pub fn target_energy(moments: Moments) -> F64 {
  product(moments, term_count(moments), term_count(moments))
}

fn variance_of(moments: Moments, missed_energy: F64) -> F64 {
  blurred = max(missed_energy, 0.0) + precision * target_energy(moments)
  blurred / F64(moments.span.size()) + smallest_variance
}

fn Fit.among(moments: Moments, take is_open: List<Bool>) -> Fit {
  terms = term_count(moments)
  half_size = 0.5 * F64(moments.span.size())

  // What's left of each term's energy, and of its product with the target, after the chosen terms.
  var energy = List.filled_by(terms, term => product(moments, term, term))
  var shared = List.filled_by(terms, term => product(moments, term, terms))
  var missed = target_energy(moments), variance = variance_of(moments, missed)
  var steps = List<Step>(), has_level = List.filled(terms / 2, false)
  var best_count = 0, best_variance = variance, best_bits = half_size * variance.log2()
  while steps.size < moments.span.size() / 2 {
    var choice: Size? = none, most = promising * variance
    for term in 0..terms {
      if not is_open[term] or (term % 2 == 1 and not has_level[term / 2]) { continue }
      if not energy[term] > smallest_pivot * product(moments, term, term) { continue }
      explained = shared[term] * shared[term] / energy[term]
      if explained > most { (choice, most) = (term, explained) }
    }

    term = choice else break
    step = eliminate(moments, steps, term, edit energy, edit shared)
    steps.push(step)
    is_open[term] = false
    has_level[term / 2] = true
    missed -= most
    variance = variance_of(moments, missed)
    bits = half_size * variance.log2() + steps.sum(chosen => chosen.bits(variance))
    if bits < best_bits {
      (best_count, best_variance, best_bits) = (steps.size, variance, bits)
    }
  }

  steps.truncate(best_count)
  Fit { steps, variance: best_variance, bits: best_bits }
}

fn Step.bits(self, variance: F64) -> F64 {
  term_bits + 0.5 * max(@projection * @projection / variance, 1.0).log2()
}

// Takes a term's share out of every other term.
fn eliminate(
  moments: Moments,
  steps: [Step],
  term: Size,
  edit energy: [F64],
  edit shared: [F64],
) -> Step {
  var column = List.filled_by(energy.size, other => product(moments, other, term))
  for step in steps {
    weight = step.column[term]
    for other, edit entry in column { entry -= weight * step.column[other] }
  }

  pivot = energy[term].sqrt()
  projection = shared[term] / pivot
  for other, edit entry in column {
    entry /= pivot
    energy[other] -= entry * entry
    shared[other] -= entry * projection
  }

  column[term] = pivot
  Step { term, column, projection }
}

// Returns each step's coefficient, by back substitution.
fn Fit.coefficients(self) -> List<F64> {
  var solved = @steps.map(step => step.projection)
  for i, step in reverse @steps {
    for j in i + 1..@steps.size { solved[i] -= step.column[@steps[j].term] * solved[j] }
    solved[i] /= step.column[step.term]
  }

  solved
}

pub fn Fit.lines(self) -> List<Line> {
  var lines = List<Line>()
  for i, coefficient in @coefficients() {
    term = @steps[i].term
    if term % 2 == 0 {
      lines.push(Line { row: term / 2, level: coefficient, slope: 0.0 })
    }

    for edit line in lines {
      if term == 2 * line.row + 1 { line.slope = coefficient }
    }
  }

  lines.sorted_by(line => line.row)
}

// Like `of`, but also drops any early choice that the later ones made needless.
pub fn Fit.lean(moments: Moments) -> Fit {
  var fit = Fit.of(moments)
  while fit.needless_term() is some(needless) {
    var is_open = List.filled(term_count(moments), false)
    for step in fit.steps { is_open[step.term] = step.term != needless }
    fit = Fit.among(moments, is_open)
  }

  fit
}

fn Fit.needless_term(self) -> Size? {
  var needless: Size? = none, least = significant * @variance
  for i, coefficient in @coefficients() {
    term = @steps[i].term
    has_slope = term % 2 == 0 and @steps.any(step => step.term == term + 1)
    loss = coefficient * coefficient / @inverse_diagonal(i)
    if not has_slope and loss < least { (needless, least) = (term, loss) }
  }

  needless
}

// The entry (i, i) of the inverse of the chosen terms' products, by forward substitution.
fn Fit.inverse_diagonal(self, i: Size) -> F64 {
  var solved = List.filled_by(@steps.size, j => if j == i { 1.0 } else { 0.0 })
  for j in i..@steps.size {
    term = @steps[j].term
    for k in i..j { solved[j] -= @steps[k].column[term] * solved[k] }
    solved[j] /= @steps[j].column[term]
  }

  solved.sum(entry => entry * entry)
}

// Returns the fitted ramps, each with as many places as the fit is sure of. `inputs` has the input
// that each row stands for.
pub fn ramps(moments: Moments, inputs: [Size]) -> List<Ramp> {
  fit = Fit.lean(moments)
  blur = 2.0 * precision * target_energy(moments) / F64(moments.span.size())
  variance = max(fit.variance - blur, 0.05)
  fit.lines().filter_map(line => {
    standard_error = (variance / moments.between(line.row, line.row)[0]).sqrt()
    places = (-(2.0 * standard_error).log10()).ceil().to_int_clamped(0, 15)
    change = line.slope * F64(moments.span.size())
    Ramp.near(inputs[line.row], line.level - 0.5 * change, change, places)
  })
}
