import ./mixer { Input }
import ./sounds

data AnyRamp { is_second: Bool, places: mixer.Places, start: Int, change: Int }

test "stretches read back whatever their ramps are" (
  samples: [i32; 40],
  first: [i32; 40],
  second: [i32; 40],
  any_ramps: List<AnyRamp>,
  cut: u8,
) {
  inputs = [Input { track: 0, samples: first }, Input { track: 1, samples: second }]
  mixer = Mixer { inputs }
  ramps = any_ramps.map(r => Ramp {
    input: Int(r.is_second),
    places: r.places,
    start: r.start,
    change: r.change,
  })

  middle = 1 + Int(cut) % 39
  bytes = encode(mixer, samples, Span { start: 0, end: middle }, ramps)
    + encode(mixer, samples, Span { start: middle, end: 40 }, ramps.reversed())

  stretches = parse(bytes, 40, 2)
  expect stretches.map(stretch => stretch.ramps) == [ramps, ramps.reversed()]
  var restored = [i32(0); 40]
  for stretch in stretches { stretch.restore(mixer, edit restored) }
  expect restored == samples
}

test "the format, worked by hand" {
  stem = sounds.hiss(1, 100, 1000)
  doubled = stem.map(sample => 2 * sample)
  inputs = [Input { track: 0, samples: stem }]
  ramp = Ramp { input: 0, places: 1, start: 20, change: 0 }
  expect encode(Mixer { inputs }, doubled, Span { start: 0, end: 100 }, [ramp])
    == [100, 1, 1, 40, 0, 1, 0b10]
}

test "stretches that don't fit the block or its inputs are refused" {
  bytes: List<u8> = [100, 1, 1, 40, 0, 1, 0b10]
  expect parse(bytes, 100, 1).size == 1
  expect parse(bytes, 99, 1) fails Damaged {}
  expect parse(bytes, 101, 1) fails Damaged {}
  expect parse(bytes, 100, 0) fails Damaged {}
  expect parse(bytes + [0], 100, 1) fails Damaged {}
  expect parse([0, 0, 0] + bytes, 100, 1) fails Damaged {}
}
