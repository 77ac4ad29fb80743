// Made-up sound for the tests.

import io
import math { pi }
import random
import ./archive { FileName, Role }
import ./sound { Sound }
import ./wav { Encoding }

pub fn rounded(value: F64) -> i32 { i32(value.round_half_even().to_int_clamped()) }

// Noise that rings at a pitch of its own. `level` is roughly its RMS.
pub fn ringing(seed: Int, size: Size, level: F64) -> List<i32> {
  var rng = random.new(seed), last = 0.0, before = 0.0
  pull = 1.8 * (0.2 + 0.3 * rng.float()).cos()
  var samples = List<i32>()
  for _ in 0..size {
    (last, before) = (pull * last - 0.81 * before + 0.7 * level * (rng.float() - 0.5), last)
    samples.push(rounded(last))
  }

  samples
}

// Noise through a sharp resonance at a low pitch. Like a voice, it has far more bass than treble.
pub fn dull(seed: Int, size: Size, pitch: Int) -> List<i32> {
  var rng = random.new(seed), last = 0.0, before = 0.0
  pull = 1.96 * (2.0 * pi * F64(pitch) / 48_000.0).cos()
  List.filled_by(size, _ => {
    (last, before) = (pull * last - 0.9604 * before + 10_000.0 * (rng.float() - 0.5), last)
    rounded(last)
  })
}

// Noise through a steep low-pass filter (Butterworth's, of order 8), as a rumble for the subwoofer
// is.
pub fn muffled(seed: Int, size: Size, cutoff: Int) -> List<i32> {
  var rng = random.new(seed)
  var values = List.filled_by(size, _ => rng.float() - 0.5)
  turn = 2.0 * pi * F64(cutoff) / 48_000.0
  for stage in 0..4 {
    damping = turn.sin() * (pi * F64(2 * stage + 1) / 16.0).cos()
    var last = 0.0, before = 0.0
    for edit value in values {
      next = (value + 2.0 * turn.cos() * last - (1.0 - damping) * before) / (1.0 + damping)
      (value, last, before) = (next + 2.0 * last + before, next, last)
    }
  }

  scale = 400_000.0 / (values.sum(value => value * value) / F64(size)).sqrt()
  values.map(value => rounded(scale * value))
}

// White noise from -peak to peak.
pub fn hiss(seed: Int, size: Size, peak: Int) -> List<i32> {
  var rng = random.new(seed)
  List.filled_by(size, _ => i32(rng.below(2 * peak + 1) - peak))
}

pub fn chunk(name: Str, body: [u8]) -> List<u8> {
  concat([name, u32(body.size).le_bytes(), body, List.filled(body.size % 2, u8(0))])
}

pub fn format_chunk(tag: u16, channels: Int, width: Int) -> List<u8> {
  var body = List<u8>()
  body.put_le16(tag)
  body.put_le16(u16(channels))
  body.put_le32(48_000)
  body.put_le32(u32(48_000 * channels * width))
  body.put_le16(u16(channels * width))
  body.put_le16(u16(8 * width))
  chunk("fmt ", body)
}

pub fn riff(chunks: [List<u8>]) -> List<u8> { chunk("RIFF", concat(["WAVE", chunks.flatten()])) }

// A WAV file of signed samples, each `width` bytes wide.
pub fn wav_file(width: Int, channels: [List<i32>]) -> List<u8> {
  var samples = List<u8>()
  for i in 0..channels[0].size {
    for channel in channels { samples.extend(u32.wrap(channel[i]).le_bytes()[..width]) }
  }

  riff([format_chunk(1, channels.size, width), chunk("data", samples)])
}

// The nearest value that an encoding can hold. Values are in the steps of a 24-bit sample.
pub fn held_by(encoding: Encoding, value: F64) -> F64 {
  if encoding.is_float { return F64(F32(value.ldexp(-23))).ldexp(23) }
  value.ldexp(encoding.full_scale_bits - 23).round_half_even().ldexp(23 - encoding.full_scale_bits)
}

// A mono WAV file of such values, with 16 bits or more.
pub fn encoded_file(encoding: Encoding, values: [F64]) -> List<u8> {
  if not encoding.is_float {
    samples = values.map(value => rounded(value.ldexp(encoding.full_scale_bits - 23)))
    return wav_file(encoding.width, [samples])
  }

  var samples = List<u8>()
  for value in values { samples.put_le32(F32(value.ldexp(-23)).bits()) }
  riff([format_chunk(3, 1, 4), chunk("data", samples)])
}

// The gain at a frame, on straight lines between (frame, gain) points, and level outside them.
pub fn fader(points: [(Int, F64)], frame: Int) -> F64 {
  after = points.find_where(((at, _)) => at > frame) else return points[points.size - 1].1
  if after == 0 { return points[0].1 }
  (from, low) = points[after - 1]
  (to, high) = points[after]
  low + (high - low) * F64(frame - from) / F64(to - from)
}

// The samples as they're heard in a track of `size` frames, which starts `delay` frames earlier.
pub fn delayed(samples: [i32], delay: Int, size: Size) -> List<i32> {
  List.filled_by(size, i => samples.get(i - delay) else 0)
}

// Saves a mono 24-bit track, and opens it.
pub fn sound_of(name: FileName, role: Role, samples: List<i32>) -> Sound {
  io.save("./{name}", wav_file(3, [samples]))
  format = wav.Format { encoding: :pcm24, channels: 1, rate: 48_000 }
  layout = wav.Layout { format, start: 44, frames: samples.size }
  Sound { name, role, file: io.open("./{name}"), layout }
}
