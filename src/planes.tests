import random

const stereo24 = Format { encoding: :pcm24, channels: 2, rate: 48_000 }
const mono_float = Format { encoding: :float32, channels: 1, rate: 48_000 }

// Checks that joining undoes the split.
fn planes_of(format: Format, bytes: [u8]) -> Planes {
  var planes = silent(format.planes(), bytes.size / format.frame_bytes())
  var joined = List.filled(bytes.size, u8(7))
  split(format, bytes, edit planes, 0)
  join(format, planes, 0, edit joined)
  expect joined == bytes
  planes
}

test "samples are signed, and little-endian" {
  expect planes_of(stereo24, [1, 2, 3, 0xff, 0xff, 0xff]) == [[0x03_0201], [-1]]
  expect planes_of(Format { ..stereo24, encoding: :pcm16 }, [0, 0x80, 0xff, 0x7f])
    == [[-32768], [32767]]
  expect planes_of(Format { ..stereo24, encoding: :pcm8 }, [0, 128]) == [[-128], [0]]
}

test "a float that was a 24-bit sample has no remainder" {
  bytes = concat([F32(0.5).bits().le_bytes(), F32(-3.0 / 8388608.0).bits().le_bytes()])
  expect planes_of(mono_float, bytes) == [[1 << 22, -3], [0, 0]]
}

test "odd floats keep their bits: -0, a subnormal, the largest, an infinity and a signaling NaN" {
  bits: u32 = each(0x8000_0000, 1, 0x7f7f_ffff, 0xff80_0000, 0x7f80_0001)
  _ = planes_of(mono_float, bits.le_bytes())
}

test "joining undoes splitting" (encoding: Encoding, bytes: [u8; 72]) {
  _ = planes_of(Format { encoding, channels: each(1, 2, 3), rate: 48_000 }, bytes)
}

fn plain_sample(encoding: Encoding, bytes: [u8]) -> Int {
  var unsigned = 0
  for byte in reverse bytes { unsigned = 256 * unsigned + byte }
  half = 1 << (8 * encoding.width - 1)
  match encoding {
    :pcm8 => unsigned - half
    :float32 => (F64(F32.from_bits(u32(unsigned))) * 8388608.0).round_half_even()
      .to_int_clamped(-half, half - 1)
    else => (unsigned + half) % (2 * half) - half
  }
}

test "every layout gives the samples that a plain version does, across tiles" {
  format = Format { encoding: each(Encoding.all), channels: each(1, 2, 5, 6, 8, 200), rate: 48_000 }
  var rng = random.new(1)
  frames = tile_frames(format) + 37
  bytes = List.filled_by(frames * format.frame_bytes(), _ => u8(rng.below(256)))
  planes = planes_of(format, bytes)
  for i, sample in bytes.chunks(format.encoding.width).list() {
    expect planes[i % format.channels][i / format.channels] == plain_sample(format.encoding, sample)
  }
}
