import ./mixer { Span }
import ./moments { Row, Signals }
import ./sounds { ringing, rounded }

const size = 2000

fn ramps_for(stems: [List<F64>], mix_at: fn(Int) -> F64) -> List<Ramp> {
  rows =
    stems.map(samples => samples.map(rounded)) + [List.filled_by(size, i => rounded(mix_at(i)))]
  moments =
    Moments.of(Signals { rows: rows.map(samples => Row { samples }) }, Span { start: 0, end: size })
  var solver = Fit()
  solver.ramps(moments, List.filled_by(stems.size, row => Size(row)))
}

fn stem(seed: Int) -> List<F64> { ringing(seed, size, 500_000.0).map(sample => F64(sample)) }

test "a steady gain and a fade are found, and an unused stem is left out" {
  stems = [stem(1), stem(2), stem(3)]
  [steady, fade] = ramps_for(
    stems,
    i => 0.7071 * stems[0][i] + (0.9 - 0.6 * F64(i) / F64(size)) * stems[2][i],
  ) else panic("expected two ramps")
  expect steady.input == 0 and steady.first_gain().is_near(0.7071, 1e-7) and steady.change == 0
  expect fade.input == 2 and fade.first_gain().is_near(0.9, 1e-7)
  expect fade.gain_change().is_near(-0.6, 1e-7)
}

test "a whole gain is stored with no places" {
  stems = [stem(1), stem(2)]
  expect ramps_for(stems, i => stems[0][i] - 2.0 * stems[1][i]) == [
    Ramp { input: 0, places: 0, start: 1, change: 0 },
    Ramp { input: 1, places: 0, start: -2, change: 0 },
  ]
}

test "a stem 80 dB under another is still found" {
  stems = [stem(1), stem(2)]
  expect ramps_for(stems, i => 0.0001 * stems[0][i] + stems[1][i]).size == 2
}

test "silent and repeated stems do no harm" {
  stems = [List.filled(size, 0.0), stem(1), stem(1)]
  expect ramps_for(stems, i => stems[1][i]) == [Ramp { input: 1, places: 0, start: 1, change: 0 }]
  expect ramps_for(stems, _ => 0.0) == []
}

test "a near miss that's chosen first is dropped once the real stems are in" {
  a = stem(1)
  b = stem(2)
  other = stem(3)
  stems = [List.filled_by(size, i => a[i] + b[i] + 0.25 * other[i]), a, b]
  expect ramps_for(stems, i => a[i] + b[i]).map(ramp => ramp.input) == [1, 2]
}
