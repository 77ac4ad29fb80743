// The container. An archive has these parts, in order:
//
//   the signature  8 bytes, of which the last is the format's version
//   the blocks     every block of the first track, then those of the second, and so on
//   the catalog    a Catalog, in Stet's binary format
//   the trailer    the catalog's size in 8 bytes and its CRC-32 in 4, little-endian
//
// From the third version on, that CRC-32 is of the signature and then the catalog. Otherwise one
// wrong bit could pass an archive off as an earlier version's.

import bytes { Bytes }
import crc
import ./damage { Damaged }
import ./wav

pub const signature: [u8] = "STEMPAK3"

// Each version only adds to the one before, so one reader serves for all.
const first_signature: [u8] = "STEMPAK1"
const second_signature: [u8] = "STEMPAK2"

const trailer_size = 12

// A block is this many frames of one track, or fewer at its end. Blocks are coded independently,
// which bounds memory and lets each core take its own.
pub const block_frames = 1 << 17

// A name can't lead out of the folder that's unpacked into.
pub type FileName = Text where is_file_name(it)

fn is_file_name(name: Str) -> Bool {
  name != "" and name != "." and name != ".." and not name.has('/') and not name.has(0)
}

pub type Role = stem | mix

// The checksums are of the block as it's stored, and of the WAV file's bytes that it stands for.
pub data Block { size: Size, stored_crc: u32, sound_crc: u32 }

// Says that a track may draw on another, whose frame t it hears at frame t + delay. Each cut gives
// the link another delay, from the cut's frame on.
pub data Link { track: Size, delay: Delay, cuts: Cuts = [] }
pub data Cut { frame: Size, delay: Delay }

// The cuts are in order, and no more than two of them are in any `cut_room` frames. Each takes a
// read of its own, so this keeps unpacking quick.
pub type Cuts = List<Cut>
  where every i in 1..it.size {
    it[i - 1].frame < it[i].frame and (i < 2 or it[i - 2].frame + cut_room <= it[i].frame)
  }

pub const cut_room = 1024

// The most links from one track to another.
pub const most_delays = 8

// No track is longer than this, so a longer delay would leave nothing to hear.
pub type Delay = Int where -(1 << 56) <= it <= 1 << 56

// The delay of a link between two pieces, when it has nothing to hear.
pub const unheard: Delay = 1 << 56

// Frames from `start` up to `end`, in which a link has one delay.
pub data Clip { start: Int, end: Int, delay: Delay }

pub spec fn Link.delay_at(self, frame: Int) -> Int {
  @cuts.last_where(cut => cut.frame <= frame)?.delay else @delay
}

// Divides some frames at the link's cuts.
pub fn Link.clips(self, start: Int, end: Int) -> List<Clip> {
  claim never panics
  claim every clip in result { start <= clip.start < clip.end <= end }
  claim every frame in start..end {
    result.any(clip => clip.start <= frame < clip.end and clip.delay == @delay_at(frame))
  }

  var clips = List<Clip>(), at = start
  var next = @cuts.partition_point(cut => cut.frame <= start)
  while at < end {
    invariant start <= at, at >= end or @is_next_cut(next, at)
    invariant every frame in start..at {
      clips.any(clip => clip.start <= frame < clip.end and clip.delay == @delay_at(frame))
    }

    delay = @cuts.get(next - 1)?.delay else @delay
    stop = min(@cuts.get(next)?.frame else end, end)
    clips.push(Clip { start: at, end: stop, delay })
    (at, next) = (stop, next + 1)
  }

  clips
}

spec fn Link.is_next_cut(self, next: Int, frame: Int) -> Bool {
  0 <= next <= @cuts.size
    and (next == 0 or @cuts[next - 1].frame <= frame)
    and (next == @cuts.size or frame < @cuts[next].frame)
}

// `head` and `tail` are the bytes of the WAV file before and after its samples. Unless
// `hears_floats` is set, a link to a track of floats hears their nearest 24-bit samples.
pub data Track {
  name: FileName,
  role: Role,
  format: wav.Format,
  frames: Size,
  head: List<u8>,
  tail: List<u8>,
  links: List<Link>,
  blocks: List<Block>,
  hears_floats: Bool = false,
} where blocks.size == frames.ceil_div(block_frames)

// A track draws only on those before it, so they can be restored in order.
pub data Catalog { tracks: List<Track> }
  where every i in 0..tracks.size { tracks[i].links.all(link => link.track < i) }

Catalog is Bytes { is_saved = true }

// No track depends on itself: however many links are followed, they never lead back to the start.
pub proof fn no_track_depends_on_itself(catalog: Catalog, path: [Size]) {
  require path.size >= 2, follows_links(catalog, path)
  claim path[path.size - 1] != path[0]

  paths_lead_backward(catalog, path)
}

spec fn follows_links(catalog: Catalog, path: [Size]) -> Bool {
  every i in 1..path.size {
    path[i - 1] < catalog.tracks.size
      and catalog.tracks[path[i - 1]].links.any(link => link.track == path[i])
  }
}

proof fn paths_lead_backward(catalog: Catalog, path: [Size]) {
  require path.size >= 2, follows_links(catalog, path)
  claim path[path.size - 1] < path[0]

  if path.size > 2 { paths_lead_backward(catalog, path[..path.size - 1]) }
}

pub data NotAnArchive {}

// The frames of one block, and where its bytes are in the archive.
pub data Place { first_frame: Size, frames: Size, offset: Size, block: Block }

pub fn Track.layout(self) -> wav.Layout {
  wav.Layout { format: @format, start: @head.size, frames: @frames }
}

pub fn Track.stored_size(self) -> Int {
  claim result == stored_bytes(@blocks)

  @blocks.sum(block => block.size)
}

pub spec fn stored_bytes(blocks: [Block]) -> Int {
  claim result >= 0

  blocks.sum(block => block.size)
}

pub spec fn all_stored_bytes(tracks: [Track]) -> Int {
  claim result >= 0

  tracks.sum(track => stored_bytes(track.blocks))
}

// The archive, and each track once it's restored, has a size that a file can have.
pub spec fn Catalog.fits(self) -> Bool {
  signature.size + all_stored_bytes(@tracks) <= 1 << 56 and every track in @tracks {
    track.layout().fits() and signature.size + stored_bytes(track.blocks) <= 1 << 56
  }
}

// Restoring a track takes room for every channel of every link, however small the archive is.
pub spec fn Catalog.is_within_limits(self) -> Bool {
  every track in @tracks {
    track.format.channels <= 256
      and every source: Size { track.links.count(link => link.track == source) <= 8 }
  }
}

// How many channels each of a track's links has.
pub fn Catalog.channel_counts(self, track: Size) -> List<Size> {
  require track < @tracks.size
  claim never panics
  claim result.size == @tracks[track].links.size and every i, link in @tracks[track].links {
    link.track < track and result[i] == @tracks[link.track].format.channels
  }

  @tracks[track].links.map(link => Size(@tracks[link.track].format.channels))
}

// The places cut a track's frames into blocks, in order, and leave none out.
pub spec fn are_places_of(places: [Place], frames: Int) -> Bool {
  places.size == (frames + block_frames - 1) / block_frames and every i, place in places {
    place.first_frame == i * block_frames
      and place.frames == min(block_frames, frames - i * block_frames)
  }
}

pub fn Catalog.places(self, track: Size) -> List<Place> {
  require track < @tracks.size
  proved require @fits()
  claim never panics
  claim are_places_of(result, @tracks[track].frames)

  var offset = signature.size
  for i, earlier in @tracks[..track] {
    invariant offset == signature.size + all_stored_bytes(@tracks[..i])

    offset += earlier.stored_size()
  }

  var places = List<Place>()
  for i, block in @tracks[track].blocks {
    invariant 0 <= offset and offset + stored_bytes(@tracks[track].blocks[i..]) <= 1 << 56

    first_frame = i * block_frames
    frames = min(block_frames, @tracks[track].frames - first_frame)
    places.push(Place { first_frame, frames, offset, block })
    offset += block.size
  }

  places
}

// The bytes that follow the last block.
pub fn Catalog.ending(self) -> List<u8> {
  var out = bytes.encode(self)
  checksum = catalog_crc(signature, out)
  out.put_le64(u64(out.size))
  out.put_le32(checksum)
  out
}

pub fn catalog_crc(start: [u8], encoded: [u8]) -> u32 {
  crc.crc32(if start == signature { crc.crc32(0, start) } else { 0 }, encoded)
}

fn keeps_limits(track: Track) -> Bool {
  claim never panics
  claim if result {
    track.format.channels <= wav.most_channels and every source: Size {
      track.links.count(link => link.track == source) <= most_delays
    }
  }

  if track.format.channels > wav.most_channels { return false }
  var counts = Map<Size, Int>()
  for i, link in track.links {
    invariant every source: Size {
      (counts.get(source) else 0)
        == track.links[..i].count(each => each.track == source)
        <= most_delays
    }

    count = counts.get(link.track) else 0
    if count == most_delays { return false }
    counts[link.track] = count + 1
  }

  true
}

// `read` is given an offset and a size, which are always within the file.
pub fn read_catalog<E>(file_size: Size, read: fn(Int, Int) -> List<u8> fails E) -> Catalog {
  claim if succeeds { result.fits() and result.is_within_limits() }

  if file_size < signature.size { fail NotAnArchive {} }
  start = read(0, signature.size)
  if start != signature and start != second_signature and start != first_signature {
    fail NotAnArchive {}
  }

  room = file_size - signature.size - trailer_size
  if room < 0 { fail Damaged {} }
  trailer = read(file_size - trailer_size, trailer_size)
  size = Size.of(trailer.load_le64(0)) else fail Damaged {}
  if size > room { fail Damaged {} }

  encoded = read(file_size - trailer_size - size, size)
  if catalog_crc(start, encoded) != trailer.load_le32(8) { fail Damaged {} }
  catalog = bytes.try_decode<Catalog>(encoded) else fail Damaged {}
  if Set.of(catalog.tracks.map(track => track.name)).size < catalog.tracks.size { fail Damaged {} }
  if not catalog.tracks.all(keeps_limits) { fail Damaged {} }

  // The blocks have to fill the rest of the file exactly.
  var unclaimed = room - size
  for index, track in catalog.tracks {
    invariant 0 <= unclaimed == room - size - all_stored_bytes(catalog.tracks[..index])
    invariant every earlier in catalog.tracks[..index] {
      earlier.layout().fits() and stored_bytes(earlier.blocks) <= room
    }

    if not track.layout().fits() { fail Damaged {} }
    for i, block in track.blocks {
      invariant 0
        <= unclaimed
        == room - size - all_stored_bytes(catalog.tracks[..index]) - stored_bytes(track.blocks[..i])

      if block.size > unclaimed { fail Damaged {} }
      unclaimed -= block.size
    }
  }

  if unclaimed > 0 { fail Damaged {} }
  catalog
}
