import ./plain
import ./sounds { fader, hiss, ringing, rounded }

const frames = 8000

data Stems { voice: List<i32>, music: List<i32> }

fn Stems.new(level: F64) -> Stems {
  Stems { voice: ringing(1, frames, level), music: ringing(2, frames, level) }
}

// The mix before it's rounded. The music is ducked in the middle.
fn Stems.sum(self) -> List<F64> {
  List.filled_by(frames, i => {
    0.8913 * F64(@voice[i]) + fader([(2500, 0.7079), (5500, 0.2512)], i) * F64(@music[i])
  })
}

// Whether the bytes decode to the samples. It decodes `step` of them at a time.
fn reads_back(bytes: [u8], inputs: [Input], samples: [i32], step: Size = 4096) -> Bool {
  require step > 0

  var decoder = Decoder(bytes, samples.size, inputs.size) catch _ { return false }
  var room = List.filled(history + min(step, samples.size), i32(0))
  for start in 0..samples.size by step {
    span = Span { start, end: min(start + step, samples.size) }
    window = window_of(span)
    edit restored = room[..window.size()]
    heard = inputs.map(input => Input { ..input, samples: input.samples[window.start..window.end] })
    decoder.restore(heard, span, edit restored) catch _ { return false }
    if restored != samples[window.start..window.end] { return false }
  }

  true
}

// Checks the round trip, and returns the bits for each sample.
fn Stems.cost_of(self, mix: [i32]) -> F64 {
  inputs = [Input { track: 0, samples: @voice }, Input { track: 1, samples: @music }]
  bytes = encode(mix, inputs, [[0, 1]])
  expect reads_back(bytes, inputs, mix) and plain.decode_channel(bytes, frames, inputs) == mix
  8.0 * F64(bytes.size) / F64(frames)
}

fn cost_alone(mix: [i32]) -> F64 { 8.0 * F64(encode(mix, [], []).size) / F64(frames) }

test "a plain mix costs a small fraction of a bit for each sample" {
  stems = Stems(each(3000.0, 800_000.0, 200_000_000.0))
  expect stems.cost_of(stems.sum().map(rounded)) < 0.25
}

fn round_as(rounding: Rounding, sum: F64) -> i32 {
  rounded(match rounding {
    :half_even => sum
    :half_up => sum.round_half_ceiling()
    :half_away => sum.round()
    :down => sum.floor()
    :toward_zero => sum.trunc()
    else => panic("it doesn't round to a whole number")
  })
}

test "a plain mix is as cheap however its desk rounded it" {
  stems = Stems(3000.0)
  rounding = each(Rounding.down, :toward_zero)
  expect stems.cost_of(stems.sum().map(sum => round_as(rounding, sum))) < 0.25
}

test "gains of a few digits, which give many ties, are met exactly" {
  stems = Stems(3000.0)
  rounding = each(Rounding.half_even, :half_up, :half_away, :down, :toward_zero)
  mix = List.filled_by(
    frames,
    i => round_as(rounding, 0.5 * F64(stems.voice[i]) + 0.7 * F64(stems.music[i])),
  )
  expect stems.cost_of(mix) < 0.04
}

test "a gain of a few digits is met exactly, even beside a longer one" (seed: u8, gain: u16) {
  music = sounds.delayed(ringing(2 + Int(seed), frames / 8, 300_000.0), 0, frames)
  stems = Stems { voice: ringing(1, frames, 3000.0), music }
  long = 0.01 + F64(gain) / 66_001.0
  mix = List.filled_by(frames, i => rounded(0.7 * F64(stems.voice[i]) + long * F64(music[i])))
  expect stems.cost_of(mix) < 0.15
}

test "a clipped mix is as cheap as a plain one" {
  stems = Stems(3000.0)
  expect stems.cost_of(stems.sum().map(sum => rounded(sum).clamp(-4000, 3999))) < 0.25
}

test "a mix that's both clipped and noisy costs no more than its noise" {
  stems = Stems(3000.0)
  noise = ringing(3, frames, 300.0)
  sum = stems.sum()
  mix = List.filled_by(frames, i => (rounded(sum[i]) + noise[i]).clamp(-9000, 8999))
  expect mix.count(sample => sample == 8999) > 2
  expect stems.cost_of(mix) < cost_alone(noise) + 0.25
}

test "a 16-bit mix in a 24-bit file is as cheap as a plain one" {
  stems = Stems(800_000.0)
  expect stems.cost_of(stems.sum().map(sum => 256 * rounded(sum / 256.0))) < 0.25
}

test "a mix with noise added costs little more than the noise" {
  stems = Stems(3000.0)
  noise = hiss(3, frames, 20)
  mix = stems.sum().map(rounded)
  expect stems.cost_of(List.filled_by(frames, i => mix[i] + noise[i])) < cost_alone(noise) + 0.15
}

test "a stem that's well under the noise still helps" {
  stems = Stems(3000.0)
  noise = hiss(3, frames, 8000)
  mix = List.filled_by(frames, i => stems.voice[i] + noise[i])
  expect stems.cost_of(mix) < cost_alone(mix)
}

test "a mix with a track that wasn't handed in costs little more than that track" {
  stems = Stems(3000.0)
  missing = ringing(3, frames, 3000.0)
  mix = stems.sum().map(rounded)
  expect stems.cost_of(List.filled_by(frames, i => mix[i] + missing[i])) < cost_alone(missing) + 0.1
}

// Bass that's loud, though each sample is within a few steps of what the ones before it suggest.
fn rumble(seed: Int) -> List<i32> {
  var speed = 0.0, level = 0.0, samples = List<i32>()
  for push in hiss(seed, frames, 4) {
    speed = 0.97 * speed + F64(push)
    level = 0.97 * level + speed
    samples.push(rounded(level))
  }

  samples
}

test "no ramps are wasted on a rumble that wasn't handed in" {
  stems = Stems { voice: rumble(1), music: rumble(2) }
  missing = rumble(3)
  mix = List.filled_by(frames, i => stems.voice[i] + stems.music[i] + missing[i])
  expect stems.cost_of(mix) < cost_alone(missing) + 0.1
}

test "a limited mix comes back, and its stems still help" {
  stems = Stems(3000.0)
  var gain = 1.0, mix = List<i32>()
  for sample in stems.sum() {
    gain = min(gain + 0.002 * (1.0 - gain), 8000.0 / max(sample.abs(), 1.0))
    mix.push(rounded(gain * sample))
  }

  expect stems.cost_of(mix) < 0.5 * cost_alone(mix)
}

test "a stem that's only faded up between the probe's windows is still found" {
  stems = Stems(3000.0)
  mix = List.filled_by(
    frames,
    i => stems.voice[i] + if 2700 <= i < 3300 { stems.music[i] } else { 0 },
  )
  expect stems.cost_of(mix) < 0.1
}

test "stems that have nothing to do with a track cost it nothing" {
  other = ringing(9, frames, 3000.0)
  expect Stems(3000.0).cost_of(other) == cost_alone(other)
}

test "any samples come back, with any inputs" (first: (i32, i32, i8), rest: List<(i32, i32, i8)>) {
  all = [first] + rest
  loud = all.map(frame => frame.0)
  quiet = all.map(frame => i32(frame.2))
  samples = all.map(frame => if frame.2 > 0 { frame.0 } else { frame.1 })
  inputs = [Input { track: 0, samples: loud }, Input { track: 1, samples: quiet }]
  bytes = encode(samples, inputs, [[0], [0, 1]])
  expect plain.decode_channel(bytes, samples.size, inputs) == samples
  expect reads_back(bytes, inputs, samples, step: each(1, 7, 4096))
}

test "a channel reads back in windows of any size, and one wrong sample is noticed" {
  stems = Stems(3000.0)
  inputs = [Input { track: 0, samples: stems.voice }, Input { track: 1, samples: stems.music }]
  noise = ringing(3, frames, each(0.0, 50.0))
  var mix = stems.sum().map(rounded)
  for i, edit sample in mix { sample = 2 * (sample + noise[i]) }
  bytes = encode(mix, inputs, [[0, 1]])
  for step in [13, 1000, 5000, frames] { expect reads_back(bytes, inputs, mix, step) }
  mix[frames - 1] += 2
  expect not reads_back(bytes, inputs, mix)
}
