import ./mixer { Mixer }
import ./stretch
import ./sounds { hiss, ringing, rounded }

const frames = 3000
const stereo = wav.Format { encoding: :pcm24, channels: 2, rate: 48_000 }

fn stereo_stem(track: Size) -> Source {
  channels: List<List<i32>> = [
    ringing(2 * track, frames, 90_000.0),
    ringing(2 * track + 1, frames, 90_000.0),
  ]
  Source { track, role: :stem, channels }
}

fn blend(a: [i32], a_gain: F64, b: [i32], b_gain: F64) -> List<i32> {
  List.filled_by(frames, i => rounded(a_gain * F64(a[i]) + b_gain * F64(b[i])))
}

fn joined(format: wav.Format, samples: [List<i32>]) -> List<u8> {
  var sound = List.filled(samples[0].size * format.frame_bytes(), u8(0))
  planes.join(format, samples, 0, edit sound)
  sound
}

// Packing checks the round trip by itself.
fn size_of(left: List<i32>, right: List<i32>, sources: [Source]) -> Int {
  pack(stereo, sources, [left, right], joined(stereo, [left, right])).size
}

test "a channel can take from either side of a stem" {
  sources = [stereo_stem(0), stereo_stem(1)]
  left = blend(sources[0].channels[0], 0.8913, sources[1].channels[1], 0.3162)
  right = blend(sources[0].channels[0], 0.4467, sources[0].channels[1], 0.7079)
  expect size_of(left, right, sources) < 150
}

test "a mix can take from a noisy mix before it" {
  stem = stereo_stem(0)
  noisy = stem.channels.map(samples => blend(samples, 0.8913, hiss(7, frames, 500), 1.0))
  sources = [stem, Source { track: 1, role: :mix, channels: noisy }]
  expect size_of(blend(noisy[0], 0.3162, noisy[1], 0.0), noisy[1], sources) < 100
}

test "a second channel that repeats the first is almost free" {
  voice = ringing(1, frames, 90_000.0)
  expect size_of(voice, voice, []) < size_of(voice, List.filled(frames, i32(0)), []) + 10
}

test "a mix of floats gains from its stems" {
  format = wav.Format { encoding: :float32, channels: 1, rate: 48_000 }
  stem = stereo_stem(0)
  var sound = List<u8>()
  for sample in stem.channels[0] { sound.put_le32(F32(0.8913 * F64(sample) / 8388608.0).bits()) }
  var samples = planes.silent(format.planes(), frames)
  planes.split(format, sound, edit samples, 0)
  expect pack(format, [stem], samples, sound).size < pack(format, [], samples, sound).size / 2
}

// Reads the ramps from the stored bytes, and codes each stretch again with fewer of them.
fn expect_stored_ramps_pay(mix: List<i32>, sources: [Source]) {
  mono = wav.Format { ..stereo, channels: 1 }
  var inputs: List<Input> = [Input { track: own_track, samples: silence[..frames] }]
  for source in sources {
    for samples in source.channels { inputs.push(Input { track: source.track, samples }) }
  }

  stored = encode(mono, frames, sources, [mix])
  parsed = decoder.parse(mono, frames, inputs.size, stored)[0]
  desk = Mixer { inputs, rounding: parsed.rounding, rails: parsed.rails }
  samples = mix.map(sample => sample >> parsed.unused_bits)
  expect parsed.stretches.any(part => not part.ramps.is_empty())
  for part in parsed.stretches {
    bytes = stretch.encode(desk, samples, part.span, part.ramps).bytes
    expect stored.contains(bytes)
    for ramp in part.ramps {
      track = inputs[ramp.input].track
      cuts: List<List<mixer.Ramp>> = [
        part.ramps.filter(other => other.input != ramp.input),
        part.ramps.filter(other => inputs[other.input].track != track),
        [],
      ]
      for fewer in cuts {
        expect bytes.size < stretch.encode(desk, samples, part.span, fewer).bytes.size
      }
    }
  }
}

test "every ramp that's stored pays for itself, even for a stem that's barely heard" {
  sources = [stereo_stem(0), stereo_stem(1)]
  faint = each(0.0002, 0.0005, 0.001)
  clean = blend(sources[0].channels[0], 0.8913, sources[1].channels[1], faint)
  expect_stored_ramps_pay(blend(clean, 1.0, hiss(7, frames, 500), 1.0), sources)
}

test "every ramp that's stored pays for itself, even in a limited mix" {
  sources = [stereo_stem(0), stereo_stem(1)]
  var gain = 1.0, mix = List<i32>()
  for sample in blend(sources[0].channels[0], 0.8913, sources[1].channels[1], each(0.001, 0.3)) {
    gain = min(gain + 0.002 * (1.0 - gain), 150_000.0 / max(F64(sample).abs(), 1.0))
    mix.push(rounded(gain * F64(sample)))
  }

  expect_stored_ramps_pay(mix, sources)
}

test "no damage to a block makes the decoder panic" (at: u16, byte: u8) {
  stem = hiss(1, 64, 9000)
  sources = [Source { track: 0, role: :stem, channels: [stem] }]
  var stored = encode(stereo, 64, sources, [stem, ringing(2, 64, 900.0)])
  stored[Int(at) % stored.size] = byte
  _ = restores(stereo, sources, stored, joined(stereo, [stem, ringing(2, 64, 900.0)]))
}

test "the check refuses a block that gives other bytes, too few or too many" {
  sources = [stereo_stem(0)]
  samples = copy sources[0].channels
  sound = joined(stereo, samples)
  stored = encode(stereo, frames, sources, samples)
  expect restores(stereo, sources, stored, sound)

  var changed = copy sound
  changed[each(0, sound.size - 1)] ^= 1
  expect not restores(stereo, sources, stored, changed)
  expect not restores(stereo, sources, stored, sound + [0])
  expect not restores(stereo, sources, stored, sound[..sound.size - 6])
  expect not restores(stereo, [stereo_stem(1)], stored, sound)
}

// With this many channels among the sources, a window has only 1,024 frames.
test "a stem that comes in near the edge of a window is read in time" {
  onset = each(1023, 1024, 1025, 1039, 2047)
  sources = [
    stereo_stem(0),
    Source { track: 1, role: :stem, channels: planes.silent(200, frames) },
    stereo_stem(2),
  ]
  left = List.filled_by(frames, i => sources[if i < onset { 0 } else { 2 }].channels[0][i])
  expect size_of(left, left, sources) < 150
}
