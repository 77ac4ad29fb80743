fn after_silence(samples: [i32]) -> List<i32> { List.filled(max_order, i32(0)) + samples }

test "errors match a plain version, and restoring undoes them" (
  predictor: Predictor,
  samples: List<i32>,
) {
  padded = after_silence(samples)
  errors = predictor.errors(padded)
  for i, sample in samples {
    var sum = (i128(1) << predictor.shift) / 2
    for j, weight in predictor.weights { sum += i128(weight) * i128(padded[max_order + i - 1 - j]) }
    expect errors[i] == i32.wrap(i128(sample) - (sum >> predictor.shift))
  }

  var restored = after_silence(errors)
  predictor.restore(edit restored)
  expect restored == padded
}

test "a loud tone is predicted almost exactly" {
  tone = List.filled_by(1000, i => i32((30_000.0 * (F64(i) * 0.1).sin()).to_int_clamped()))
  expect Predictor.fit(tone).errors(tone).all(error => -16 < error < 16)
}

test "silence, and too few samples, get no weights" {
  expect Predictor.fit(List.filled(100, i32(0))) == Predictor {}
  expect Predictor.fit([]) == Predictor {}
  expect Predictor.fit([7]) == Predictor {}
}
