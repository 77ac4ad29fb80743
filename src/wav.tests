import random
import ./sounds { chunk, format_chunk, riff }

fn layout_of(file: [u8]) -> Layout {
  find_layout(file.size, (at, size) => copy file[at..at + size])
}

const stereo24 = Format { encoding: :pcm24, channels: 2, rate: 48_000 }

test "the samples are found among other chunks, even one of an odd size" {
  file = riff([
    chunk("bext", "odd"),
    format_chunk(1, 2, 3),
    chunk("data", [0; 18]),
    chunk("iXML", "<take/>"),
  ])
  expect layout_of(file) == Layout { format: stereo24, start: 56, frames: 3 }
}

test "an extensible header gives its real tag further on" {
  extension: List<u8> = [22, 0, 24, 0, 3, 0, 0, 0, 1, 0] + List.filled(14, u8(0))
  format = chunk("fmt ", format_chunk(0xfffe, 2, 3)[8..] + extension)
  expect layout_of(riff([format, chunk("data", [0; 6])])).format == stereo24
}

test "a recording that was cut off has only its whole frames" {
  file = riff([format_chunk(1, 2, 3), chunk("data", [0; 60])])
  expect layout_of(file[..44 + 17]).frames == 2
}

test "an RF64 file has its size in ds64" {
  sizes = chunk("ds64", concat([u64(0).le_bytes(), u64(12).le_bytes(), u64(2).le_bytes()]))
  unknown = u32.max_value().le_bytes()
  file =
    concat(["RF64", unknown, "WAVE", sizes, format_chunk(1, 2, 3), "data", unknown, [u8(0); 40]])
  expect layout_of(file).frames == 2
}

// A file that's too long to build. Its samples are one pattern of bytes, over and over.
data LongFile { head: List<u8>, pattern: List<u8>, sound_size: Size, tail: List<u8> }

fn LongFile.byte_at(self, at: Int) -> u8 {
  into_sound = at - @head.size
  if into_sound < 0 { return @head[at] }
  if into_sound < @sound_size { return @pattern[into_sound % @pattern.size] }
  @tail[into_sound - @sound_size]
}

fn LongFile.layout(self) -> Layout {
  find_layout(
    @head.size + @sound_size + @tail.size,
    (at, size) => List.filled_by(size, i => @byte_at(at + i)),
  )
}

test "whatever size a header gives, the sound is found, and a true size is kept to" (
  wrong_size: u32,
  frames: u32,
  metadata: List<u8>,
  seed: u8,
) {
  sound_size = 6 * Int(frames)
  declared = each(u32.wrap(sound_size), wrong_size, 0, u32.max_value())
  var head = riff([format_chunk(1, 2, 3), chunk("data", [])]), rng = random.new(seed)
  head.store_le32(40, declared)
  if each(false, true) {
    sizes = chunk("ds64", concat([u64(0).le_bytes(), u64(declared).le_bytes()]))
    head = concat(["RF64", head[4..12], sizes, head[12..40], u32.max_value().le_bytes()])
  }

  // The sound is silence, noise, or something that looks like the names of chunks.
  pattern = each([u8(0)], List.filled_by(997, _ => u8(rng.below(256))), copy "iXML".bytes)
  stray = copy metadata.first_items(4000)
  tail = each([], stray, chunk("iXML", metadata) + chunk("axml", List.filled(9001, u8(32))))
  found = LongFile { head, pattern, sound_size, tail }.layout().frames

  // Less than a sixtieth of a second of sound is ever taken for metadata.
  expect found > Int(frames) - 800
  if declared == sound_size { expect found == frames }
}

test "each problem is named" {
  samples = chunk("data", [0; 4])
  expect layout_of("") fails Problem.not_wav
  expect layout_of("FORM....AIFFCOMM") fails Problem.not_wav
  expect layout_of(riff([format_chunk(1, 1, 2)])) fails Problem.no_samples
  expect layout_of(riff([samples])) fails Problem.bad_format
  expect layout_of(riff([format_chunk(1, 0, 2), samples])) fails Problem.bad_format
  expect layout_of(riff([format_chunk(2, 1, 2), samples])) fails Problem.unsupported
  expect layout_of(riff([format_chunk(3, 1, 8), samples])) fails Problem.unsupported
  expect layout_of(riff([format_chunk(1, 1, 5), samples])) fails Problem.unsupported
}

test "whatever is damaged, the samples found are inside the file" (at: u8, byte: u8, cut: u8) {
  var file = riff([chunk("ds64", [9; 16]), format_chunk(1, 2, 2), chunk("data", [0; 20])])
  file[Int(at) % file.size] = byte
  file.truncate(cut)
  layout = layout_of(file) catch Problem(_) { return }
  expect layout.offset_of(layout.frames) <= file.size
}

test "floats are told from 32-bit PCM by their tag" {
  expect layout_of(riff([format_chunk(3, 1, 4), chunk("data", [0; 8])])).format
    == Format { encoding: :float32, channels: 1, rate: 48_000 }
}

test "a layout fits only if its samples end where a file can" {
  format = Format { encoding: :pcm32, channels: 0x4000, rate: 48_000 }
  expect Layout { format, start: 0, frames: 1 << 40 }.fits()
  expect not Layout { format, start: 1, frames: 1 << 40 }.fits()
  expect not Layout { format, start: 0, frames: 1 << 56 }.fits()
}
