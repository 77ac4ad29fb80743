// Writes an archive.

import cores
import crc
import io
import tasks
import ./archive { Block, Catalog, FileName, Link, Role, Track }
import ./block
import ./damage { Damaged }
import ./delay { Folds, Signature }
import ./discover { Finder }
import ./draft
import ./refusal { Refusal }
import ./sound { Sound, read_known }
import ./unpack
import ./wav

// `stat` was taken before any of the file was read.
pub data Opened { sound: Sound, stat: io.Stat }

pub fn open_track(path: Path, spelled: Str, role: Role) -> Opened {
  (before, after) = spelled.cut_last('/')
  name = FileName.of(after else before) else fail Refusal.bad_name(spelled)
  file = io.open(path)
  stat = file.stat()
  if stat.kind is not :file { fail file.error(:not_file) }
  layout = wav.find_layout(
    stat.size,
    (at, size) => read_known(file, at, size),
  ) catch wav.Problem(problem) {
    fail Refusal.bad_track(spelled, problem)
  }

  Opened { sound: Sound { name, role, file, layout }, stat }
}

// The stems have to come first. No part of the archive appears until all of it has been written.
pub fn pack(take opened: List<Opened>, destination: Path) {
  claim before draft.publish(_) { read_back returned _ }
  claim if succeeds { draft.publish returned _ }
  claim never uses block.encode except [block.pack, discover.Finder.trial_size]

  stats = opened.map(track => track.stat)
  var sounds = List<Sound>(), names = Set<Text>()
  for track in take opened { sounds.push(take track.sound) }
  for track in sounds {
    if names.has(track.name) { fail Refusal.repeated_name(track.name) }
    names.add(track.name)
  }

  if io.exists(destination) { fail io.error(destination, :exists) }
  draft.save_new(destination, out => {
    out.write_at(0, archive.signature)
    catalog = write_tracks(sounds, stats, out)
    out.add(catalog.ending())
    read_back(out, catalog)

    // A stem is read again for each mix, and every reading has to have seen the same samples.
    for index, track in sounds {
      if track.file.stat() != stats[index] { fail track.file.error(:changed) }
    }
  })
}

// Fails unless unpacking would find this catalog in the file, and each block where that says it is.
pub fn read_back(file: io.File, written: Catalog) {
  catalog = unpack.catalog_in(file)
  if catalog != written { fail Refusal.damaged_catalog(file.name) }
  for index, track in catalog.tracks {
    _ = cores.map(
      catalog.places(index),
      place => unpack.block_in(file, place).size,
    ) catch Damaged(_) {
      fail Refusal.damaged_track(track.name)
    }
  }
}

// Each sync has a cost of its own, so it waits for this much.
pub const least_sync_bytes = 4 << 20

fn write_tracks(sounds: [Sound], stats: [io.Stat], out: io.File) -> Catalog {
  var finder = Finder(sounds), tracks = List<Track>(), offset = archive.signature.size, synced = 0
  for index, track in sounds {
    // What's been written goes to the disk while the next track is coded.
    is_time_to_sync = offset - synced >= least_sync_bytes
    if is_time_to_sync { synced = offset }
    (coding, _) = tasks.all(
      () => link_and_write(sounds, index, edit finder, out, offset),
      () => if is_time_to_sync { out.sync() },
    )

    offset += coding.size()
    end = track.layout.offset_of(track.layout.frames)
    tracks.push(Track {
      name: track.name,
      role: track.role,
      format: track.layout.format,
      frames: track.layout.frames,
      head: read_known(track.file, 0, track.layout.start),
      tail: read_known(track.file, end, stats[index].size - end),
      links: coding.links,
      blocks: coding.blocks,
      hears_floats: coding.hears_floats,
    })
  }

  Catalog { tracks }
}

// A search for cuts can lose what was found for the whole mix. It's undone if that costs this
// share.
const most_lost = 0.02

// Writes a track at the end of the archive, and again if it turns out to have more links or to be
// cut.
fn link_and_write(
  sounds: [Sound],
  index: Size,
  edit finder: Finder,
  out: io.File,
  offset: Size,
) -> Coding {
  var coding = write_track(sounds, index, finder, finder.first_links(sounds), out, offset)
  loop {
    sizes = coding.blocks.map(entry => entry.size)
    more = finder.with_overlooked(sounds, coding.links, sizes, coding.unexplained)
    if more.size == coding.links.size { break }
    coding = write_track(sounds, index, finder, more, out, offset)
  }

  if finder.is_cut(sounds, coding.links, coding.costs) {
    (whole, most) = (copy coding.links, (1.0 + most_lost) * F64(coding.size()))
    links = finder.cut_links(sounds, whole)
    coding = write_track(sounds, index, finder, links, out, offset)
    if F64(coding.size()) > most {
      coding = write_track(sounds, index, finder, whole, out, offset)
    }
  }

  finder.record(coding.links, coding.unexplained)
  coding
}

// One way that a track was written: its links, whether they hear floats in full, its blocks, what
// they leave unexplained, and what that costs in each window.
data Coding {
  links: List<Link>,
  hears_floats: Bool,
  blocks: List<Block>,
  unexplained: Signature,
  costs: List<Size>,
}

fn Coding.size(self) -> Int { @blocks.sum(entry => entry.size) }

// Replaces whatever is in the archive from `offset` on.
fn write_track(
  sounds: [Sound],
  index: Size,
  finder: Finder,
  take links: List<Link>,
  out: io.File,
  offset: Size,
) -> Coding {
  out.resize(offset)
  hears_floats = finder.hears_floats(sounds, links)
  empty = Written { end: offset, folds: finder.empty_folds() }
  Written { blocks, folds, costs, .. } =
    write_blocks(sounds, index, links, hears_floats, out, empty)
  unexplained = finder.signature(folds, sounds[index].layout.frames)
  Coding { links, hears_floats, blocks, unexplained, costs }
}

// The same for the blocks that have been written so far, and where they end.
data Written { blocks: List<Block> = [], end: Size, folds: Folds, costs: List<Size> = [] }

data Encoded {
  first_frame: Size,
  stored: List<u8>,
  entry: Block,
  unexplained: List<i16>,
  costs: List<Size>,
}

fn write_blocks(
  sounds: [Sound],
  index: Size,
  links: [Link],
  hears_floats: Bool,
  out: io.File,
  take empty: Written,
) -> Written {
  cores.fold(
    sounds[index].blocks(),
    :in_order,
    empty,
    ((start, frames)) => encode_block(sounds, sounds[index], links, hears_floats, start, frames),
    (edit written, take encoded) => {
      out.write_at(written.end, encoded.stored)
      written.end += encoded.stored.size
      written.blocks.push(encoded.entry)
      written.folds.add(encoded.first_frame, encoded.unexplained)
      written.costs.extend(encoded.costs)
    },
  )
}

fn encode_block(
  sounds: [Sound],
  track: Sound,
  links: [Link],
  hears_floats: Bool,
  start: Size,
  frames: Size,
) -> Encoded {
  // What's stored is a block that was checked, and the catalog gets the checksums of both sides.
  claim if succeeds {
    any block.pack(_, _, _, bytes) returned stored {
      result.stored == stored
        and result.entry.size == stored.size
        and result.entry.stored_crc == crc.crc32_of(0, stored)
        and result.entry.sound_crc == crc.crc32_of(0, bytes)
    }
  }

  format = track.layout.format
  sources = sound.sources(sounds, links, start, frames, hears_floats)
  (bytes, original) = track.original(start, frames)
  sound_crc = crc.crc32(0, bytes)
  stored = block.pack(format, sources, original, bytes)
  Encoded {
    first_frame: start,
    entry: Block { size: stored.size, stored_crc: crc.crc32(0, stored), sound_crc },
    unexplained: if discover.has_links(sounds) {
      block.unexplained(format, frames, sources, original, stored)
    } else {
      []
    },
    costs: if track.role is :mix {
      block.window_costs(format, frames, sources, stored)
    } else {
      []
    },
    stored,
  }
}
