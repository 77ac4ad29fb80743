// Codes one block of a track. Each channel is stored in turn, after its size.

import cursor
import ./damage { Damaged }
import ./leftover
import ./wav

// `sound` is the block's part of the WAV file.
pub fn encode(format: wav.Format, sound: [u8]) -> List<u8> {
  var out = List<u8>()
  for samples in format.split(sound) {
    padded = List.filled(leftover.history, i32(0)) + samples
    cursor.put_length_prefixed(edit out, leftover.encode(padded))
  }

  out
}

pub fn decode(format: wav.Format, frames: Size, stored: [u8]) -> List<u8> fails Damaged {
  var input = cursor.new(stored), channels = List<List<i32>>()
  for _ in 0..format.channels {
    coded = input.length_prefixed() catch _ { fail Damaged {} }
    var padded = List.filled(leftover.history + frames, i32(0))
    leftover.decode(coded, edit padded)
    channels.push(padded.split_off(leftover.history))
  }

  if not input.is_at_end() { fail Damaged {} }
  format.join(channels)
}
