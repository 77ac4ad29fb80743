import ./leftover { history }
import ./plain
import ./sounds

// Predicts the span and the `history` frames before it.
fn Mixer.predict(self, ramps: [Ramp], span: Span) -> List<i32> {
  var predicted = List.filled(history + span.size(), i32(0))
  skipped = max(history - span.start, 0)
  @player(ramps, span).predict(span.start - history + skipped, edit predicted[skipped..])
  predicted
}

test "a ramp, worked by hand" {
  hundreds = List.filled(8, i32(100))
  inputs = [Input { track: 0, samples: hundreds }]
  fade = Ramp { input: 0, places: 1, start: 5, change: -4 }
  predicted = Mixer { inputs }.predict([fade], Span { start: 2, end: 6 })
  expect predicted[history - 3..] == [0, 70, 60, 50, 40, 30, 20]
}

test "a long prediction matches a plain version" (start: i16, change: i16, places: Places) {
  first = sounds.hiss(1, 2500, 30_000)
  second = sounds.hiss(2, 2500, 30_000)
  inputs = [Input { track: 0, samples: first }, Input { track: 1, samples: second }]
  ramps = [
    Ramp { input: 1, places, start, change },
    Ramp { input: 0, places: 1, start: 7, change: 0 },
  ]
  predicted = Mixer { inputs }.predict(ramps, Span { start: 100, end: 2400 })
  for at in 100 - history..2400 {
    gain = (F64(start) + F64(change) * F64(at - 100) / 2300.0) / 10.0.powi(places)
    exact = gain * F64(second[at]) + 0.7 * F64(first[at])
    expect (F64(predicted[history + at - 100]) - exact).abs() < 0.501
  }
}

fn halved(rounding: Rounding) -> List<i32> {
  samples: List<i32> = [1, 3, -1, -3]
  inputs = [Input { track: 0, samples }]
  half = Ramp { input: 0, places: 1, start: 5, change: 0 }
  copy Mixer { inputs, rounding }.predict([half], Span { start: 0, end: 4 })[history..]
}

test halved {
  :half_even   => [0, 2, 0, -2]
  :half_up     => [1, 2, 0, -1]
  :half_away   => [1, 2, -1, -2]
  :down        => [0, 1, -1, -2]
  :toward_zero => [0, 1, 0, -1]
}

test "every prediction is exactly the plain reader's" (
  samples: [i32; 90],
  size: u8,
  gains: List<(Places, Int, i8)>,
  rounding: Rounding,
  rails: Rails,
) {
  is_float = each(false, true)
  quiet = samples.map(sample => {
    if is_float { i32.wrap(F32(F64(sample % 100) / 937.1).bits()) } else { sample % 100 }
  })

  inputs = [Input { track: 0, samples, is_float }, Input { track: 1, samples: quiet, is_float }]
  desk = Mixer { inputs, rounding, rails: each(rails, Rails {}) }
  ramps = gains.first_items(3).map(((places, start, change)) => {
    Ramp { input: start & 1, places, start, change: change / 2 }
  })

  span = Span { start: 20, end: 21 + size % 70 }
  var predicted = List.filled(span.size(), i32(7))
  desk.player(ramps, span).predict(20, edit predicted)
  expect predicted == List.filled_by(span.size(), i => plain.predicted(desk, ramps, span, 20 + i))
}
