// Reads any part of an open WAV file, so that no track has to fit in memory.

import io
import ./wav

pub type Sound { pub file: io.File, pub layout: wav.Layout }

// For bytes that the file's size promised, so their absence means that it has changed.
pub fn read_known(file: io.File, at: Int, size: Int) -> List<u8> {
  file.read_exact(at, size) else fail file.error(:changed)
}

pub fn Sound.bytes(self, first_frame: Int, frames: Int) -> List<u8> {
  read_known(@file, @layout.offset_of(first_frame), frames * @layout.format.frame_bytes())
}
