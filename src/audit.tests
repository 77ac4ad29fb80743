import ./mixer { Input, Span }
import ./sounds

const whole = Span { start: 0, end: 200 }

fn flat(input: Size, gain: Int) -> Ramp { Ramp { input, places: 0, start: gain, change: 0 } }

fn kept(mixer: Mixer, samples: [i32], proposed: List<Ramp>) -> List<Ramp> {
  bytes = trimmed(mixer, samples, stretch.encode(mixer, samples, whole, proposed)).bytes
  stretch.parse(bytes, whole.end, mixer.inputs.size)[0].ramps
}

test "a ramp that helps is kept, and one that harms or does nothing is dropped" {
  voice = sounds.ringing(1, 200, 3000.0)
  music = sounds.ringing(2, 200, 3000.0)
  silence = List.filled(200, i32(0))
  inputs = [
    Input { track: 0, samples: voice },
    Input { track: 1, samples: music },
    Input { track: 2, samples: silence },
  ]
  expect kept(Mixer { inputs }, voice, [flat(1, 1), flat(0, 1), flat(2, 1)]) == [flat(0, 1)]
}

test "a stem that explains everything is dropped if its ramp costs more than it saves" {
  var tick = List.filled(200, i32(0))
  tick[0] = 1
  inputs = [Input { track: 0, samples: tick }]
  long_winded = Ramp { input: 0, places: 15, start: 10.pow(15), change: 0 }
  expect kept(Mixer { inputs }, tick, [long_winded]) == []
}

test "two channels of a stem that only cancel each other are both dropped" {
  voice = sounds.ringing(1, 200, 3000.0)
  music = sounds.ringing(2, 200, 3000.0)
  inputs = [
    Input { track: 0, samples: voice },
    Input { track: 1, samples: music },
    Input { track: 1, samples: music },
  ]
  expect kept(Mixer { inputs }, voice, [flat(0, 1), flat(1, 5), flat(2, -5)]) == [flat(0, 1)]
}

type Gain = Int where -1 <= it <= 2

test "whatever is proposed, each stem that's kept makes the stretch smaller" (
  real: [Gain; 3],
  guessed: [Gain; 3],
) {
  stems = [sounds.hiss(1, 200, 1), sounds.hiss(2, 200, 20), sounds.hiss(3, 200, 400)]
  inputs = List.filled_by(3, track => Input { track, samples: stems[track] })
  mixer = Mixer { inputs }
  mix = List.filled_by(
    200,
    i => i32(real[0] * stems[0][i] + real[1] * stems[1][i] + real[2] * stems[2][i]),
  )
  ramps = kept(mixer, mix, List.filled_by(3, input => flat(input, guessed[input])))
  size = stretch.encode(mixer, mix, whole, ramps).bytes.size
  for i in 0..ramps.size {
    expect size < stretch.encode(mixer, mix, whole, ramps[..i] + ramps[i + 1..]).bytes.size
  }
}
