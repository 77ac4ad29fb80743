// A stretch is a run of frames in one channel, over which each gain moves in a straight line.
//
// It's stored as its length, its number of ramps, the ramps, and its leftover after that one's
// size. A ramp is `input * 16 + places`, `start` and `change`. All these numbers are varints.
//
// The leftover's history is worked out with this stretch's own ramps, so a stretch's size never
// depends on the ramps of another.

import cursor
import leb128
import ./damage { Damaged }
import ./leftover { history }
import ./mixer { Mixer, Ramp, Span }

pub data Stretch { span: Span, ramps: List<Ramp>, leftover: [u8] }

// Returns what the ramps miss, after its history. `samples` is the channel's whole block.
pub simd fn missed(mixer: Mixer, samples: [i32], span: Span, ramps: [Ramp]) -> List<i32> {
  var missed = mixer.predict(ramps, span)
  known = samples[max(span.start - history, 0)..span.end]
  edit part = missed[missed.size - known.size..]
  for i in 0..known.size { part[i] = known[i] -% part[i] }
  missed
}

pub fn encode(mixer: Mixer, samples: [i32], span: Span, ramps: [Ramp]) -> List<u8> {
  var out = List<u8>()
  leb128.put(edit out, u64(span.size()))
  leb128.put(edit out, u64(ramps.size))
  for ramp in ramps {
    leb128.put(edit out, u64(ramp.input * 16 + ramp.places))
    leb128.put_zigzag(edit out, ramp.start)
    leb128.put_zigzag(edit out, ramp.change)
  }

  cursor.put_length_prefixed(edit out, leftover.encode(missed(mixer, samples, span, ramps)))
  out
}

// Reads stretches that cover a block of `frames`, and whose ramps name only inputs that exist.
pub fn parse(bytes: [u8], frames: Size, input_count: Size) -> List<Stretch> fails Damaged {
  var input = cursor.new(bytes), stretches = List<Stretch>(), start: Size = 0
  while start < frames {
    {
      size = input.varint_size()
      if not 0 < size <= frames - start { fail Damaged {} }
      var ramps = List<Ramp>()
      for _ in 0..input.varint_size() { ramps.push(parse_ramp(edit input, input_count)) }
      span = Span { start, end: start + size }
      stretches.push(Stretch { span, ramps, leftover: input.length_prefixed() })
      start = span.end
    } catch cursor.Error(_) {
      fail Damaged {}
    }
  }

  if not input.is_at_end() { fail Damaged {} }
  stretches
}

fn parse_ramp(edit input: cursor.Cursor, input_count: Size) -> Ramp {
  both = input.varint_size()
  if both / 16 >= input_count { fail Damaged {} }
  start = input.zigzag_varint()
  Ramp { input: both / 16, places: both % 16, start, change: input.zigzag_varint() }
}

// Fills in the stretch's part of `samples`, whose earlier parts have been restored.
pub simd fn Stretch.restore(self, mixer: Mixer, edit samples: [i32]) fails Damaged {
  predicted = mixer.predict(@ramps, @span)
  var missed = List.filled(predicted.size, i32(0))
  for i in max(history - @span.start, 0)..history {
    missed[i] = samples[@span.start - history + i] -% predicted[i]
  }

  leftover.decode(@leftover, edit missed)
  for i, edit sample in samples[@span.start..@span.end] {
    sample = predicted[history + i] +% missed[history + i]
  }
}
