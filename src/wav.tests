import ./sounds { chunk, format_chunk, riff }

fn layout_of(file: [u8]) -> Layout {
  find_layout(file.size, (at, size) => copy file[at..at + size])
}

const stereo24 = Format { encoding: :pcm24, channels: 2, rate: 48_000 }

test "the samples are found among other chunks, even one of an odd size" {
  file = riff([
    chunk("bext", "odd"),
    format_chunk(1, 2, 3),
    chunk("data", [0; 18]),
    chunk("iXML", "<take/>"),
  ])
  expect layout_of(file) == Layout { format: stereo24, start: 56, frames: 3 }
}

test "an extensible header gives its real tag further on" {
  extension: List<u8> = [22, 0, 24, 0, 3, 0, 0, 0, 1, 0] + List.filled(14, u8(0))
  format = chunk("fmt ", format_chunk(0xfffe, 2, 3)[8..] + extension)
  expect layout_of(riff([format, chunk("data", [0; 6])])).format == stereo24
}

test "a recording that was cut off has only its whole frames" {
  file = riff([format_chunk(1, 2, 3), chunk("data", [0; 60])])
  expect layout_of(file[..44 + 17]).frames == 2
}

test "an RF64 file has its size in ds64" {
  sizes = chunk("ds64", concat([u64(0).le_bytes(), u64(12).le_bytes(), u64(2).le_bytes()]))
  unknown = u32.max_value().le_bytes()
  file =
    concat(["RF64", unknown, "WAVE", sizes, format_chunk(1, 2, 3), "data", unknown, [u8(0); 40]])
  expect layout_of(file).frames == 2
}

test "each problem is named" {
  samples = chunk("data", [0; 4])
  expect layout_of("") fails Problem.not_wav
  expect layout_of("FORM....AIFFCOMM") fails Problem.not_wav
  expect layout_of(riff([format_chunk(1, 1, 2)])) fails Problem.no_samples
  expect layout_of(riff([samples])) fails Problem.bad_format
  expect layout_of(riff([format_chunk(1, 0, 2), samples])) fails Problem.bad_format
  expect layout_of(riff([format_chunk(2, 1, 2), samples])) fails Problem.unsupported
  expect layout_of(riff([format_chunk(3, 1, 8), samples])) fails Problem.unsupported
  expect layout_of(riff([format_chunk(1, 1, 5), samples])) fails Problem.unsupported
}

test "whatever is damaged, the samples found are inside the file" (at: u8, byte: u8, cut: u8) {
  var file = riff([chunk("ds64", [9; 16]), format_chunk(1, 2, 2), chunk("data", [0; 20])])
  file[Int(at) % file.size] = byte
  file.truncate(cut)
  layout = layout_of(file) catch Problem(_) { return }
  expect layout.offset_of(layout.frames) <= file.size
}

test "samples are signed, and little-endian" {
  expect stereo24.split([1, 2, 3, 0xff, 0xff, 0xff]) == [[0x03_0201], [-1]]
  expect Format { ..stereo24, encoding: :pcm16 }.split([0, 0x80, 0xff, 0x7f]) == [[-32768], [32767]]
  expect Format { ..stereo24, encoding: :pcm8 }.split([0, 128]) == [[-128], [0]]
}

const mono_float = Format { encoding: :float32, channels: 1, rate: 48_000 }

test "a float that was a 24-bit sample has no remainder" {
  bytes = concat([F32(0.5).bits().le_bytes(), F32(-3.0 / 8388608.0).bits().le_bytes()])
  expect layout_of(riff([format_chunk(3, 1, 4), chunk("data", bytes)])).format == mono_float
  expect mono_float.split(bytes) == [[1 << 22, -3]] and mono_float.remainders(bytes) == [[0, 0]]
}

test "odd floats keep their bits: -0, a subnormal, the largest, an infinity and a signaling NaN" {
  bits: u32 = each(0x8000_0000, 1, 0x7f7f_ffff, 0xff80_0000, 0x7f80_0001)
  bytes = bits.le_bytes()
  expect mono_float.join(mono_float.split(bytes), mono_float.remainders(bytes)) == bytes[..]
}

test "joining undoes splitting" (encoding: Encoding, bytes: [u8; 72]) {
  format = Format { encoding, channels: each(1, 2, 3), rate: 48_000 }
  expect format.join(format.split(bytes), format.remainders(bytes)) == bytes[..]
}
