// Writes an archive.

import cores
import crc
import io
import ./archive { Block, Catalog, FileName, Role, Track, block_frames }
import ./block
import ./refusal { Refusal }
import ./sound { Sound, read_known }
import ./wav

// How many blocks are in memory at once.
const batch_size = 32

// A track to pack. Its `stat` was taken before any of it was read.
pub type Input { name: FileName, role: Role, sound: Sound, stat: io.Stat }

pub fn Input.open(path: Path, spelled: Str, role: Role) -> Input {
  (before, after) = spelled.cut_last('/')
  name = FileName.of(after else before) else fail Refusal.bad_name(spelled)
  file = io.open(path)
  stat = file.stat()
  if stat.kind is not :file { fail file.error(:not_file) }
  layout = wav.find_layout(
    stat.size,
    (at, size) => read_known(file, at, size),
  ) catch wav.Problem(problem) {
    fail Refusal.bad_track(spelled, problem)
  }

  Input { name, role, sound: Sound { file, layout }, stat }
}

// No part of the archive appears until all of it has been written.
pub fn pack(inputs: [Input], destination: Path) {
  var names = Set<Text>()
  for input in inputs {
    if names.has(input.name) { fail Refusal.repeated_name(input.name) }
    names.add(input.name)
  }

  if io.exists(destination) { fail io.error(destination, :exists) }
  io.save_with(destination, add => {
    add(archive.signature)
    var tracks = List<Track>()
    for input in inputs { tracks.push(write_track(input, add)) }
    add(Catalog { tracks }.ending())

    // A stem is read again for each mix, and every reading has to have seen the same samples.
    for input in inputs {
      if input.sound.file.stat() != input.stat { fail input.sound.file.error(:changed) }
    }

    // A save replaces whatever has its name by now, so take the name with an empty file first.
    _ = io.create_new(destination, replacing: none)
  })
}

fn write_track(input: Input, add: fn([u8]) fails io.Error) -> Track {
  layout = input.sound.layout
  starts = List.filled_by(layout.frames.ceil_div(block_frames), i => i * block_frames)
  var blocks = List<Block>()
  for batch in starts.chunks(batch_size) {
    for (stored, entry) in cores.map(batch, start => encode_block(input.sound, start)) {
      add(stored)
      blocks.push(entry)
    }
  }

  end = layout.offset_of(layout.frames)
  Track {
    name: input.name,
    role: input.role,
    format: layout.format,
    frames: layout.frames,
    head: read_known(input.sound.file, 0, layout.start),
    tail: read_known(input.sound.file, end, input.stat.size - end),
    blocks,
  }
}

fn encode_block(track: Sound, start: Int) -> (List<u8>, Block) {
  original = track.bytes(start, min(block_frames, track.layout.frames - start))
  stored = block.encode(track.layout.format, original)
  entry = Block {
    size: stored.size,
    stored_crc: crc.crc32(0, stored),
    sound_crc: crc.crc32(0, original),
  }

  (stored, entry)
}
