// Reads any part of an open WAV file, so that no track has to fit in memory.

import io
import ./archive { FileName, Link, Role, block_frames }
import ./block { Source }
import ./planes { Planes }
import ./wav

pub data Sound { name: FileName, role: Role, file: io.File, layout: wav.Layout }

// For bytes that the file's size promised, so their absence means that it has changed.
pub fn read_known(file: io.File, at: Int, size: Int) -> List<u8> {
  file.read_exact(at, size) else fail file.error(:changed)
}

// The first frame and the number of frames of each block.
pub fn Sound.blocks(self) -> List<(Size, Size)> {
  List.filled_by(@layout.frames.ceil_div(block_frames), i => {
    (Size(i * block_frames), Size(min(block_frames, @layout.frames - i * block_frames)))
  })
}

// Bytes are read in parts of about this size, which are still in the cache when they're split.
const part_bytes = 96 * 1024

// Returns the bytes of some frames, and their planes.
pub fn Sound.original(self, first_frame: Size, frames: Size) -> (List<u8>, Planes) {
  format = @layout.format
  bytes = read_known(@file, @layout.offset_of(first_frame), frames * format.frame_bytes())
  var samples = planes.silent(format.planes(), frames)
  planes.split(format, bytes, edit samples, 0)
  (bytes, samples)
}

// Reads some frames into the planes, from their place `into` on. Before the track's start and after
// its end, they're silent. `room` is for the bytes. With `as_bits`, floats are read as their bits,
// and not as their nearest samples.
pub fn Sound.read(
  self,
  first_frame: Int,
  frames: Size,
  edit samples: [List<i32>],
  edit room: List<u8>,
  as_bits: Bool = false,
  into: Size = 0,
) {
  require @layout.fits(), -(1 << 60) <= first_frame <= 1 << 60
  require samples.size == @layout.format.channels, samples.all(plane => plane.size >= into + frames)
  claim never panics
  claim planes.same_sizes(samples, old samples)

  start = max(first_frame, 0)
  end = min(first_frame + frames, @layout.frames)
  if end - start < frames {
    for edit plane in samples { plane[into..into + frames].fill(0) }
  }

  if start < end {
    var format = @layout.format
    if as_bits and format.encoding.is_float { format.encoding = :pcm32 }
    step = max(part_bytes / format.frame_bytes(), 1).round_up(16)
    room.grow_to(min(step, end - start) * format.frame_bytes(), 0)
    for at in start..end by step {
      edit part = room[..min(step, end - at) * format.frame_bytes()]
      if @file.read_at(@layout.offset_of(at), edit part) < part.size { fail @file.error(:changed) }
      planes.split(format, part, edit samples, into + (at - first_frame))
    }
  }
}

// Like `read`, for what a link to this track hears during some frames of the link's own.
pub fn Sound.read_through(
  self,
  link: Link,
  first_frame: Int,
  frames: Size,
  edit samples: [List<i32>],
  edit room: List<u8>,
  as_bits: Bool,
) {
  require @layout.fits(), -(1 << 58) <= first_frame <= 1 << 58
  require samples.size == @layout.format.channels, samples.all(plane => plane.size >= frames)
  claim never panics
  claim planes.same_sizes(samples, old samples)

  for clip in link.clips(first_frame, first_frame + frames) {
    into = clip.start - first_frame
    @read(clip.start - clip.delay, clip.end - clip.start, edit samples, edit room, as_bits, into)
  }
}

pub fn Sound.channels(self, first_frame: Int, frames: Size) -> Planes {
  var samples = planes.silent(@layout.format.channels, frames), room = List<u8>()
  @read(first_frame, frames, edit samples, edit room)
  samples
}

// Whether any of a link's track falls within some frames.
pub fn reaches(sounds: [Sound], link: Link, start: Int, end: Int) -> Bool {
  frames = sounds[link.track].layout.frames
  link.clips(start, end).any(clip => clip.delay < clip.end and clip.start < clip.delay + frames)
}

// What the links hear during some frames of their track.
pub fn sources(
  sounds: [Sound],
  links: [Link],
  first_frame: Int,
  frames: Size,
  hears_floats: Bool,
) -> List<Source> {
  var room = List<u8>()
  links.map(link => {
    source = sounds[link.track]
    var channels = planes.silent(source.layout.format.channels, frames)
    source.read_through(link, first_frame, frames, edit channels, edit room, hears_floats)
    is_float = hears_floats and source.layout.format.encoding.is_float
    Source { track: link.track, role: source.role, channels, is_float }
  })
}
