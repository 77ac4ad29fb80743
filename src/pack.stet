// Writes an archive.

import cores
import crc
import io
import ./archive { Block, Catalog, FileName, Link, Role, Track }
import ./block
import ./discover
import ./refusal { Refusal }
import ./sound { Sound, batch_size, read_known }
import ./wav

// `stat` was taken before any of the file was read.
pub data Opened { sound: Sound, stat: io.Stat }

pub fn open_track(path: Path, spelled: Str, role: Role) -> Opened {
  (before, after) = spelled.cut_last('/')
  name = FileName.of(after else before) else fail Refusal.bad_name(spelled)
  file = io.open(path)
  stat = file.stat()
  if stat.kind is not :file { fail file.error(:not_file) }
  layout = wav.find_layout(
    stat.size,
    (at, size) => read_known(file, at, size),
  ) catch wav.Problem(problem) {
    fail Refusal.bad_track(spelled, problem)
  }

  Opened { sound: Sound { name, role, file, layout }, stat }
}

// The stems have to come first. No part of the archive appears until all of it has been written.
pub fn pack(take opened: List<Opened>, destination: Path) {
  stats = opened.map(track => track.stat)
  var sounds = List<Sound>(), names = Set<Text>()
  for track in take opened { sounds.push(take track.sound) }
  for track in sounds {
    if names.has(track.name) { fail Refusal.repeated_name(track.name) }
    names.add(track.name)
  }

  if io.exists(destination) { fail io.error(destination, :exists) }
  links = discover.links(sounds)
  io.save_with(destination, add => {
    add(archive.signature)
    var tracks = List<Track>()
    for index in 0..sounds.size {
      tracks.push(write_track(sounds, index, stats[index].size, links[index], add))
    }

    add(Catalog { tracks }.ending())

    // A stem is read again for each mix, and every reading has to have seen the same samples.
    for index, track in sounds {
      if track.file.stat() != stats[index] { fail track.file.error(:changed) }
    }

    // A save replaces whatever has its name by now, so take the name with an empty file first.
    _ = io.create_new(destination, replacing: none)
  })
}

fn write_track(
  sounds: [Sound],
  index: Size,
  file_size: Size,
  take links: List<Link>,
  add: fn([u8]) fails io.Error,
) -> Track {
  track = sounds[index]
  var blocks = List<Block>()
  for batch in track.blocks().chunks(batch_size) {
    coded = cores.map(batch, ((start, frames)) => encode_block(sounds, track, links, start, frames))
    for (stored, entry) in coded {
      add(stored)
      blocks.push(entry)
    }
  }

  end = track.layout.offset_of(track.layout.frames)
  Track {
    name: track.name,
    role: track.role,
    format: track.layout.format,
    frames: track.layout.frames,
    head: read_known(track.file, 0, track.layout.start),
    tail: read_known(track.file, end, file_size - end),
    links,
    blocks,
  }
}

fn encode_block(
  sounds: [Sound],
  track: Sound,
  links: [Link],
  start: Size,
  frames: Size,
) -> (List<u8>, Block) {
  (original, sound_crc) = track.original(start, frames)
  sources = sound.sources(sounds, links, start, frames)
  stored = block.encode(track.layout.format, frames, sources, original)
  entry = Block { size: stored.size, stored_crc: crc.crc32(0, stored), sound_crc }

  (stored, entry)
}
