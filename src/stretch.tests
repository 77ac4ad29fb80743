import ./mixer { Input }
import ./sounds

data AnyRamp { is_second: Bool, places: mixer.Places, start: Int, change: Int }

test "stretches read back whatever their ramps are" (
  samples: [i32; 40],
  first: [i32; 40],
  second: [i32; 40],
  any_ramps: List<AnyRamp>,
  cut: u8,
) {
  inputs = [Input { track: 0, samples: first }, Input { track: 1, samples: second }]
  mixer = Mixer { inputs }
  ramps = any_ramps.map(r => Ramp {
    input: Int(r.is_second),
    places: r.places,
    start: r.start,
    change: r.change,
  })

  middle = 1 + Int(cut) % 39
  bytes = encode(mixer, samples, Span { start: 0, end: middle }, ramps).bytes
    + encode(mixer, samples, Span { start: middle, end: 40 }, ramps.reversed()).bytes

  stretches = parse(bytes, 40, 2)
  expect stretches.map(stretch => stretch.ramps) == [ramps, ramps.reversed()]
  var restored = [i32(0); 40]
  var progress = Progress {}
  for stretch in stretches {
    stretch.restore(mixer, stretch.span, edit progress, edit restored)
  }

  expect restored == samples
}

test "the format, worked by hand" {
  stem = sounds.hiss(1, 100, 1000)
  doubled = stem.map(sample => 2 * sample)
  inputs = [Input { track: 0, samples: stem }]
  ramp = Ramp { input: 0, places: 1, start: 20, change: 0 }
  expect encode(Mixer { inputs }, doubled, Span { start: 0, end: 100 }, [ramp]).bytes
    == [100, 1, 1, 40, 0, 1, 0b10]
}

test "stretches that don't fit the block or its inputs are refused" {
  bytes: List<u8> = [100, 1, 1, 40, 0, 1, 0b10]
  expect parse(bytes, 100, 1).size == 1
  expect parse(bytes, 99, 1) fails Damaged {}
  expect parse(bytes, 101, 1) fails Damaged {}
  expect parse(bytes, 100, 0) fails Damaged {}
  expect parse(bytes + [0], 100, 1) fails Damaged {}
  expect parse([0, 0, 0] + bytes, 100, 1) fails Damaged {}
}

type Gain = Int where -1 <= it <= 2

// The second stem is only heard briefly, so most frames are the same without it.
test "the shortcuts say what coding the whole stretch would" (
  real: [Gain; 2],
  guessed: [Gain; 2],
  onset: u16,
  length: u8,
  noise: u8,
  offset: Gain,
) {
  size = 8300
  stems = [
    sounds.hiss(1, size, 2),
    sounds.delayed(sounds.hiss(2, length / 4, 3), each(Int(onset) % size, 4080), size),
  ]
  hiss = sounds.hiss(3, size, noise % 3)
  mix = List.filled_by(size, i => i32(real[0] * stems[0][i] + real[1] * stems[1][i] + hiss[i]))
  inputs = [Input { track: 0, samples: stems[0] }, Input { track: 1, samples: stems[1] }]
  desk = Mixer { inputs, rails: mixer.Rails { low: if offset == 2 { 1 } else { -99 } } }
  ramps = List.filled_by(2, input => Ramp { input, places: 0, start: guessed[input], change: 0 })
  span = Span { start: 3, end: size }
  coded = encode(desk, mix, span, ramps)
  for other in [ramps[..1], ramps[1..], ramps[..0], ramps[..]] {
    expect is_larger_with(desk, mix, coded, other)
      == (encode(desk, mix, span, other).bytes.size > coded.bytes.size)
  }
}

// The coder leaves silent ramps out of a frame, and the decoder doesn't.
test "a stretch reads back after its stem has fallen silent" {
  size = frame_size + 300
  stem =
    sounds.delayed(sounds.ringing(1, each(frame_size - history, frame_size - 1), 9000.0), 0, size)
  noise = sounds.ringing(2, size, 500.0)
  mix = List.filled_by(size, i => stem[i] + noise[i])
  desk = Mixer {
    inputs: [Input { track: 0, samples: stem }],
    rails: mixer.Rails { low: each(-99_999, 5) },
  }

  span = Span { start: 0, end: size }
  bytes = encode(desk, mix, span, [Ramp { input: 0, places: 0, start: 1, change: 0 }]).bytes
  var restored = List.filled(size, i32(0)), progress = Progress {}
  parse(bytes, size, 1)[0].restore(desk, span, edit progress, edit restored)
  expect restored == mix
}
