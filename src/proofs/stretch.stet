// What a stretch's size is made of.

part of stretch

spec fn header_bytes(span: Span, ramps: [Ramp]) -> [u8] {
  header_start(span, ramps) + ramps_bytes(ramps)
}

spec fn header_start(span: Span, ramps: [Ramp]) -> [u8] {
  leb128.encoding(span.end - span.start) + leb128.encoding(ramps.size)
}

spec fn ramps_bytes(ramps: [Ramp]) -> [u8] {
  last = ramps.last() else return []
  ramps_bytes(ramps[..ramps.size - 1]) + ramp_bytes(last)
}

spec fn ramp_bytes(ramp: Ramp) -> [u8] {
  leb128.encoding(ramp.input * 16 + ramp.places)
    + leb128.encoding(zigzag(ramp.start))
    + leb128.encoding(zigzag(ramp.change))
}

// The stretch's size is its header's and its frames', and each frame has the size that these
// samples give it.
pub spec fn Coded.is_measured(self, mixer: Mixer, samples: [i32]) -> Bool {
  total = @frame_sizes.sum()
  @frame_sizes.size == frame_count(@span)
    and @heard.size == @frame_sizes.size
    and @bytes.size == header_bytes(@span, @ramps).size + leb128.encoding(total).size + total
    and every i in 0..@frame_sizes.size {
      is_frame(mixer, samples, @span, @ramps, i, @heard[i], @frame_sizes[i])
    }
}

pub spec fn Coded.is_coding_of(
  self,
  mixer: Mixer,
  samples: [i32],
  span: Span,
  ramps: [Ramp],
) -> Bool {
  @span == span and @ramps == ramps and @is_measured(mixer, samples)
}

spec fn Coded.bytes_in(self, frames: [Size]) -> Int {
  claim result >= 0

  frames.sum(i => @frame_sizes.get(i) else 0)
}

spec fn heard_in(mixer: Mixer, ramps: [Ramp], frame: Span) -> [Ramp] {
  ramps.filter(ramp => has_sound(mixer, ramp, frame))
}

spec fn has_sound(mixer: Mixer, ramp: Ramp, frame: Span) -> Bool {
  if not mixer.rails.low <= 0 <= mixer.rails.high { return true }
  if mixer.rounding is :signed_remainder { return true }
  input = mixer.inputs.get(ramp.input) else return false
  frame.end <= input.samples.size
    and not input.samples[max(frame.start - history, 0)..frame.end].all(sample => sample == 0)
}

spec fn is_frame(
  mixer: Mixer,
  samples: [i32],
  span: Span,
  ramps: [Ramp],
  index: Size,
  heard: [Ramp],
  size: Int,
) -> Bool {
  frame = frame_at(span, index)
  missed = misses_in(mixer, samples, span, heard, frame)
  heard == heard_in(mixer, ramps, frame)
    and size == leftover.frame_bytes(missed)
    and missed.size >= history
    and 8 * size >= leftover.miss_count(missed[history..])
}

proof fn varint_sizes(n: Int) {
  require 0 <= n < 1 << 64

  spec size = leb128.encoding(n).size
  claim size <= 10 and n < 1 << (7 * size) and (size == 1 or n >= 1 << (7 * size - 7))

  if n >= 128 { varint_sizes(n / 128) }
}
