// Reads any part of an open WAV file, so that no track has to fit in memory.

import io
import ./archive { FileName, Link, Role, block_frames }
import ./block { Source }
import ./wav

// `stat` was taken before any of the file was read.
pub data Sound { name: FileName, role: Role, file: io.File, stat: io.Stat, layout: wav.Layout }

// How many blocks are in memory at once.
pub const batch_size = 32

// For bytes that the file's size promised, so their absence means that it has changed.
pub fn read_known(file: io.File, at: Int, size: Int) -> List<u8> {
  file.read_exact(at, size) else fail file.error(:changed)
}

// The first frame and the number of frames of each block.
pub fn Sound.blocks(self) -> List<(Size, Size)> {
  List.filled_by(@layout.frames.ceil_div(block_frames), i => {
    (Size(i * block_frames), Size(min(block_frames, @layout.frames - i * block_frames)))
  })
}

pub fn Sound.bytes(self, first_frame: Int, frames: Int) -> List<u8> {
  read_known(@file, @layout.offset_of(first_frame), frames * @layout.format.frame_bytes())
}

// Returns each channel's samples. Before the track's start and after its end, they're silent.
pub fn Sound.channels(self, first_frame: Int, frames: Size) -> List<List<i32>> {
  start = max(first_frame, 0)
  end = min(first_frame + frames, @layout.frames)
  if start >= end {
    return List.filled(@layout.format.channels, List.filled(frames, i32(0)))
  }

  var channels = @layout.format.split(@bytes(start, end - start))
  for edit samples in channels {
    if start > first_frame { samples = List.filled(start - first_frame, i32(0)) + samples }
    samples.grow_to(frames, 0)
  }

  channels
}

// What the links hear during some frames of their track.
pub fn sources(sounds: [Sound], links: [Link], first_frame: Int, frames: Size) -> List<Source> {
  links.map(link => Source {
    track: link.track,
    role: sounds[link.track].role,
    channels: sounds[link.track].channels(first_frame - link.delay, frames),
  })
}
