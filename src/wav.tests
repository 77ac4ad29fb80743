import ./sounds { chunk, format_chunk, riff }

fn layout_of(file: [u8]) -> Layout {
  find_layout(file.size, (at, size) => copy file[at..at + size])
}

const stereo24 = Format { encoding: :pcm24, channels: 2, rate: 48_000 }

test "the samples are found among other chunks, even one of an odd size" {
  file = riff([
    chunk("bext", "odd"),
    format_chunk(1, 2, 3),
    chunk("data", [0; 18]),
    chunk("iXML", "<take/>"),
  ])
  expect layout_of(file) == Layout { format: stereo24, start: 56, frames: 3 }
}

test "an extensible header gives its real tag further on" {
  extension: List<u8> = [22, 0, 24, 0, 3, 0, 0, 0, 1, 0] + List.filled(14, u8(0))
  format = chunk("fmt ", format_chunk(0xfffe, 2, 3)[8..] + extension)
  expect layout_of(riff([format, chunk("data", [0; 6])])).format == stereo24
}

test "a recording that was cut off has only its whole frames" {
  file = riff([format_chunk(1, 2, 3), chunk("data", [0; 60])])
  expect layout_of(file[..44 + 17]).frames == 2
}

test "an RF64 file has its size in ds64" {
  sizes = chunk("ds64", concat([u64(0).le_bytes(), u64(12).le_bytes(), u64(2).le_bytes()]))
  unknown = u32.max_value().le_bytes()
  file =
    concat(["RF64", unknown, "WAVE", sizes, format_chunk(1, 2, 3), "data", unknown, [u8(0); 40]])
  expect layout_of(file).frames == 2
}

test "each problem is named" {
  samples = chunk("data", [0; 4])
  expect layout_of("") fails Problem.not_wav
  expect layout_of("FORM....AIFFCOMM") fails Problem.not_wav
  expect layout_of(riff([format_chunk(1, 1, 2)])) fails Problem.no_samples
  expect layout_of(riff([samples])) fails Problem.bad_format
  expect layout_of(riff([format_chunk(1, 0, 2), samples])) fails Problem.bad_format
  expect layout_of(riff([format_chunk(2, 1, 2), samples])) fails Problem.unsupported
  expect layout_of(riff([format_chunk(3, 1, 8), samples])) fails Problem.unsupported
  expect layout_of(riff([format_chunk(1, 1, 5), samples])) fails Problem.unsupported
}

test "whatever is damaged, the samples found are inside the file" (at: u8, byte: u8, cut: u8) {
  var file = riff([chunk("ds64", [9; 16]), format_chunk(1, 2, 2), chunk("data", [0; 20])])
  file[Int(at) % file.size] = byte
  file.truncate(cut)
  layout = layout_of(file) catch Problem(_) { return }
  expect layout.offset_of(layout.frames) <= file.size
}

test "floats are told from 32-bit PCM by their tag" {
  expect layout_of(riff([format_chunk(3, 1, 4), chunk("data", [0; 8])])).format
    == Format { encoding: :float32, channels: 1, rate: 48_000 }
}

test "a layout fits only if its samples end where a file can" {
  format = Format { encoding: :pcm32, channels: 0x4000, rate: 48_000 }
  expect Layout { format, start: 0, frames: 1 << 40 }.fits()
  expect not Layout { format, start: 1, frames: 1 << 40 }.fits()
  expect not Layout { format, start: 0, frames: 1 << 56 }.fits()
}
