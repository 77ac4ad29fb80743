import ./sounds { delayed, ringing, rounded }

// The loops are shorter than most of these tracks, as they are for a real film.
fn delay_of(source: [i32], mix: [i32]) -> Int? {
  correlator = Correlator(2048)
  correlator.delay(signature_of(correlator, mix), signature_of(correlator, source))
}

fn signature_of(correlator: Correlator, samples: [i32]) -> Signature {
  var folds = correlator.empty_folds()
  for i, part in samples.chunks(5000).list() {
    var emphasized = List.filled(part.size, i16(0))
    add_emphasized(part, 0, edit emphasized)
    folds.add(i * 5000, emphasized)
  }

  correlator.signature(folds, samples.size)
}

fn with_other_sound(samples: [i32], gain: F64) -> List<i32> {
  other = ringing(2, samples.size, 3000.0)
  List.filled_by(samples.size, i => other[i] + rounded(gain * F64(samples[i])))
}

test "a delay is found, early or late, however many laps long it is" {
  delay = each(0, 1, -1, 777, 4096, -5000, 9001)
  stem = ringing(1, 12_000, 3000.0)
  expect delay_of(stem, with_other_sound(delayed(stem, delay, 16_000), 0.8)) == delay
}

test "an inverted stem is found" {
  stem = ringing(1, 8000, 3000.0)
  expect delay_of(stem, with_other_sound(delayed(stem, 123, 8000), -0.5)) == 123
}

test "a held note doesn't pull the delay to another of its cycles" {
  breath = ringing(1, 8000, 100.0)
  stem = List.filled_by(8000, i => breath[i] + rounded(20_000.0 * (F64(i) * 0.05).sin()))
  expect delay_of(stem, delayed(stem, 333, 8000)) == 333
}

test "a stem that isn't there has no delay" {
  mix = ringing(2, 8000, 3000.0)
  expect delay_of(ringing(1, 8000, 3000.0), mix) is none
  expect delay_of(List.filled(8000, i32(0)), mix) is none
  expect delay_of([], mix) is none and delay_of(mix, []) is none
}
