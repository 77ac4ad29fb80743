import ./mixer { Span }
import ./moments { Row, Signals }
import ./sounds { hiss, ringing, rounded }

const size = 2000

fn ramps_for(stems: [List<F64>], mix_at: fn(Int) -> F64) -> List<Ramp> {
  rows =
    stems.map(samples => samples.map(rounded)) + [List.filled_by(size, i => rounded(mix_at(i)))]
  moments =
    Moments.of(Signals { rows: rows.map(samples => Row { samples }) }, Span { start: 0, end: size })
  var solver = Fit()
  solver.ramps(moments, List.filled_by(stems.size, row => Size(row)))
}

fn stem(seed: Int) -> List<F64> { ringing(seed, size, 500_000.0).map(sample => F64(sample)) }

test "a steady gain and a fade are found, and an unused stem is left out" {
  stems = [stem(1), stem(2), stem(3)]
  [steady, fade] = ramps_for(
    stems,
    i => 0.7071 * stems[0][i] + (0.9 - 0.6 * F64(i) / F64(size)) * stems[2][i],
  ) else panic("expected two ramps")
  expect steady.input == 0 and steady.first_gain().is_near(0.7071, 1e-7) and steady.change == 0
  expect fade.input == 2 and fade.first_gain().is_near(0.9, 1e-7)
  expect fade.gain_change().is_near(-0.6, 1e-7)
}

test "a whole gain is stored with no places" {
  stems = [stem(1), stem(2)]
  expect ramps_for(stems, i => stems[0][i] - 2.0 * stems[1][i]) == [
    Ramp { input: 0, places: 0, start: 1, change: 0 },
    Ramp { input: 1, places: 0, start: -2, change: 0 },
  ]
}

test "a stem 80 dB under another is still found" {
  stems = [stem(1), stem(2)]
  expect ramps_for(stems, i => 0.0001 * stems[0][i] + stems[1][i]).size == 2
}

test "silent and repeated stems do no harm" {
  stems = [List.filled(size, 0.0), stem(1), stem(1)]
  expect ramps_for(stems, i => stems[1][i]) == [Ramp { input: 1, places: 0, start: 1, change: 0 }]
  expect ramps_for(stems, _ => 0.0) == []
}

test "a near miss that's chosen first is dropped once the real stems are in" {
  a = stem(1)
  b = stem(2)
  other = stem(3)
  stems = [List.filled_by(size, i => a[i] + b[i] + 0.25 * other[i]), a, b]
  expect ramps_for(stems, i => a[i] + b[i]).map(ramp => ramp.input) == [1, 2]
}

test "a rounded mix of the stems doesn't hide the stems themselves" {
  stems = List.filled_by(3, seed => stem(seed + 1))
  sum = List.filled_by(
    size,
    i => 0.8913 * stems[0][i] + 0.7079 * stems[1][i] + 0.3162 * stems[2][i],
  )
  expect ramps_for([sum] + stems, i => 2.7183 * sum[i]).map(ramp => ramp.input) == [1, 2, 3]
}

test "the quick estimate agrees with a choice of terms, whatever the number of stems" {
  count = each(0..6)
  stems = List.filled_by(count, seed => ringing(seed, size, 500_000.0))
  noise = hiss(9, size, each(0, 50))
  mix = List.filled_by(
    size,
    i => noise[i] + rounded(stems.sum(samples => (0.3 + F64(i) / 7001.0) * F64(samples[i]))),
  )
  rows = stems.map(samples => Row { samples }) + [Row { samples: mix }]
  moments = Moments.of(Signals { rows }, Span { start: 0, end: size })
  var solver = Fit()
  quick = solver.estimate_of(moments)
  chosen = solver.solve(moments)
  expect quick.variance.is_near(chosen.variance, 0.01 * chosen.variance)
    and quick.bits.is_near(chosen.bits, 15.0)
}

test "the quick logarithm is close enough to count a block's bits" (exponent: i8, fraction: u16) {
  value = (1.0 + F64(fraction) / 65_536.0).ldexp(4 * Int(exponent))
  expect log2(value).is_near(value.log2(), 1e-7)
}
