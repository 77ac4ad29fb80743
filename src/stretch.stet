// A stretch is a run of frames in one channel, over which each gain moves in a straight line.
//
// It's stored as its length, its number of ramps, the ramps, and its leftover after that one's
// size. A ramp is `input * 16 + places`, `start` and `change`. All these numbers are varints.
//
// The leftover's history is worked out with this stretch's own ramps, so a stretch's size never
// depends on the ramps of another.

part proofs/stretch

import cursor
import leb128
import cursor/low_bits
import ./damage { Damaged }
import ./leftover { Frame, frame_size, history }
import ./mixer { Mixer, Player, Ramp, Span, is_silent }

pub data Stretch { span: Span, ramps: List<Ramp>, leftover: [u8] }

// A stretch's bytes, and the ramps that are in them. For each frame of its leftover, it has the
// number of bytes, and the ramps that are heard there.
pub type Coded {
  pub readonly span: Span,
  pub readonly ramps: List<Ramp>,
  pub readonly bytes: List<u8>,
  pub readonly frame_sizes: List<Size>,
  heard: List<List<Ramp>>,
}

// `samples` is the channel's whole block.
pub fn encode(mixer: Mixer, samples: [i32], span: Span, take ramps: List<Ramp>) -> Coded {
  claim result.is_coding_of(mixer, samples, span, old ramps)
  claim header_bytes(span, old ramps).is_prefix_of(result.bytes)

  var frames = List<u8>(), frame_sizes = List<Size>(), heard = List<List<Ramp>>()
  for i in 0..frame_count(span) {
    invariant frame_sizes.size == i, heard.size == i, frames.size == frame_sizes.sum()
    invariant every j in 0..i {
      is_frame(mixer, samples, span, ramps, j, heard[j], frame_sizes[j])
    }

    frame = frame_at(span, i)
    playing = ramps.filter(ramp => is_heard(mixer, ramp, frame))
    before = frames.size
    frames = leftover.with_frame(frames, misses_in(mixer, samples, span, playing, frame))
    frame_sizes.push(frames.size - before)
    heard.push(playing)
  }

  var bytes = List<u8>()
  bytes.reserve(header_size(span, ramps) + 4 + frames.size)
  put_header(edit bytes, span, ramps)
  cursor.put_length_prefixed(edit bytes, frames)
  Coded { span, ramps, bytes, frame_sizes, heard }
}

fn frame_count(span: Span) -> Size { span.size().ceil_div(frame_size) }

fn frame_at(span: Span, index: Size) -> Span {
  start = span.start + index * frame_size
  Span { start, end: min(start + frame_size, span.end) }
}

// A frame is coded without the ramps that have only silence to play in it and its history. So two
// lists of ramps that agree on the rest give it the same bytes. If the rails leave out 0, then even
// silence moves the prediction, and it does too if the sign of a zero counts.
fn is_heard(mixer: Mixer, ramp: Ramp, frame: Span) -> Bool {
  claim result == has_sound(mixer, ramp, frame)

  not mixer.rails.low <= 0 <= mixer.rails.high
    or mixer.rounding is :signed_remainder
    or not is_silent(mixer.inputs[ramp.input].samples[max(frame.start - history, 0)..frame.end])
}

// The ramps that are heard in a frame. It doesn't read the inputs again for those that it has.
fn Coded.heard_among(self, mixer: Mixer, ramps: [Ramp], index: Size) -> List<Ramp> {
  proved require index < @heard.size
    and @heard[index] == heard_in(mixer, @ramps, frame_at(@span, index))
  claim result == heard_in(mixer, ramps, frame_at(@span, index))

  frame = frame_at(@span, index)
  var heard = List<Ramp>()
  for ramp in ramps {
    plays = if @ramps.has(ramp) { @heard[index].has(ramp) } else { is_heard(mixer, ramp, frame) }
    if plays { heard.push(ramp) }
  }

  heard
}

// What a stretch's ramps miss in one of its frames, after what they miss in its history.
fn misses_in(mixer: Mixer, samples: [i32], span: Span, ramps: [Ramp], frame: Span) -> List<i32> {
  var missed = List.filled(history + frame.size(), i32(0))
  mixer.player(ramps, span).subtract(samples, frame.start - history, edit missed)
  missed
}

fn put_header(edit bytes: List<u8>, span: Span, ramps: [Ramp]) {
  claim bytes == old bytes + header_bytes(span, ramps)

  leb128.put(edit bytes, u64(span.size()))
  leb128.put(edit bytes, u64(ramps.size))
  for i, ramp in ramps {
    invariant bytes == old bytes + header_start(span, ramps) + ramps_bytes(ramps[..i])

    leb128.put(edit bytes, u64(ramp.input * 16 + ramp.places))
    leb128.put(edit bytes, zigzag(ramp.start))
    leb128.put(edit bytes, zigzag(ramp.change))
  }
}

fn zigzag(value: Int) -> u64 { (u64.wrap(value) <<% 1) ^ u64.wrap(value >> 63) }

fn varint_size(number: u64) -> Int {
  claim result == leb128.encoding(number).size

  proof varint_sizes(number)
  ((number | 1).bit_width() + 6) / 7
}

fn header_size(span: Span, ramps: [Ramp]) -> Int {
  claim result == header_bytes(span, ramps).size

  var size = varint_size(u64(span.size())) + varint_size(u64(ramps.size))
  for i, ramp in ramps {
    invariant size == header_start(span, ramps).size + ramps_bytes(ramps[..i]).size

    size += varint_size(u64(ramp.input * 16 + ramp.places))
      + varint_size(zigzag(ramp.start))
      + varint_size(zigzag(ramp.change))
  }

  size
}

// The most that a leftover may take, if it and its own size have to fit in `bytes`.
fn leftover_room(bytes: Int) -> Int {
  claim every size: Size {
    (size <= result) == (leb128.encoding(size).size + size <= bytes)
  }

  var room = bytes - 1
  while room > 0 and room + varint_size(u64(room)) > bytes { room -= 1 }
  room
}

// Whether the stretch would be larger with other ramps. It only codes as much as it takes to tell.
// `coded` has to have come from the same mixer and samples.
pub fn is_larger_with(mixer: Mixer, samples: [i32], coded: Coded, ramps: [Ramp]) -> Bool {
  proved require coded.is_measured(mixer, samples)
  claim every other: Coded {
    if other.is_coding_of(mixer, samples, coded.span, ramps) {
      result == (other.bytes.size > coded.bytes.size)
    }
  }

  span = coded.span
  most = leftover_room(coded.bytes.size - header_size(span, ramps))

  // The frames that stay as they are come first, since they cost nothing to count.
  var room = most, changed = List<Size>()
  for i, size in coded.frame_sizes {
    invariant every other: Coded {
      if other.is_coding_of(mixer, samples, span, ramps) {
        room - other.bytes_in(changed) == most - other.frame_sizes[..i].sum()
      }
    }

    if coded.heard_among(mixer, ramps, i) == coded.heard[i] {
      room -= size
    } else {
      changed.push(i)
    }
  }

  for done, i in changed {
    invariant every other: Coded {
      if other.is_coding_of(mixer, samples, span, ramps) {
        room - other.bytes_in(changed[done..]) == most - other.frame_sizes.sum()
      }
    }

    if room < 0 { break }
    missed = misses_in(mixer, samples, span, coded.heard_among(mixer, ramps, i), frame_at(span, i))

    // Each miss takes at least a bit, so a count often settles it.
    if room < missed.size / 8 and leftover.count_nonzero(missed[history..]) > 8 * room {
      return true
    }

    room -= leftover.frame_bytes(missed)
  }

  room < 0
}

// The stretches follow one another from frame 0 to `frames`, and name only inputs that exist.
pub spec fn covers(stretches: [Stretch], frames: Int, input_count: Int) -> Bool {
  frames == start_of(stretches, stretches.size) and every i, stretch in stretches {
    stretch.span.start == start_of(stretches, i)
      and stretch.ramps.all(ramp => ramp.input < input_count)
  }
}

// Where the stretches before this one end.
pub spec fn start_of(stretches: [Stretch], index: Int) -> Int {
  if 0 < index <= stretches.size { stretches[index - 1].span.end } else { 0 }
}

// Reads stretches that cover a block of `frames`, and whose ramps name only inputs that exist.
pub fn parse(bytes: [u8], frames: Size, input_count: Size) -> List<Stretch> fails Damaged {
  claim never panics
  claim if succeeds { covers(result, frames, input_count) }

  var input = cursor.new(bytes), stretches = List<Stretch>(), start: Size = 0
  while start < frames {
    {
      size = input.varint_size()
      if not 0 < size <= frames - start { fail Damaged {} }
      var ramps = List<Ramp>()
      for _ in 0..input.varint_size() { ramps.push(parse_ramp(edit input, input_count)) }
      span = Span { start, end: start + size }
      stretches.push(Stretch { span, ramps, leftover: input.length_prefixed() })
      start = span.end
    } catch cursor.Error(_) {
      fail Damaged {}
    }
  }

  if not input.is_at_end() { fail Damaged {} }
  stretches
}

fn parse_ramp(edit input: cursor.Cursor, input_count: Size) -> Ramp {
  claim if succeeds { result.input < input_count }

  both = input.varint_size()
  if both / 16 >= input_count { fail Damaged {} }
  start = input.zigzag_varint()
  Ramp { input: both / 16, places: both % 16, start, change: input.zigzag_varint() }
}

// How far a stretch has been restored: the bits that were read, and the last frame that they held.
pub data Progress { position: Size = 0, frame: Frame = :sparse([]), start: Size = 0, end: Size = 0 }

// It's ready for the stretch's frame `at`.
pub spec fn Progress.is_at(self, stretch: Stretch, at: Int) -> Bool {
  if at == stretch.span.start { return @end <= at }
  @start <= at
    and @end <= stretch.span.end
    and @frame.has_size(@end - @start)
    and @position <= 8 * stretch.leftover.size
}

// Fills in the next part of the stretch. `samples` begins where the mixer's inputs do, and has the
// `history` frames before the part.
pub fn Stretch.restore(self, mixer: Mixer, part: Span, edit progress: Progress, edit samples: [i32])
    fails Damaged {
  proved require @span.start <= part.start, part.end <= @span.end, progress.is_at(self, part.start)
  proved require mixer.origin <= max(part.start - history, 0),
    part.end - mixer.origin <= samples.size
  proved require mixer.inputs.all(input => input.samples.size >= samples.size)
  proved require @ramps.all(ramp => ramp.input < mixer.inputs.size)
  claim never panics
  claim if succeeds { progress.is_at(self, part.end) }

  player = mixer.player(@ramps, @span)
  var at = part.start
  while at < part.end {
    invariant part.start <= at <= part.end, progress.is_at(self, at)

    if at >= progress.end {
      progress = @next_frame(player, at, progress.position, samples)
    }

    end = min(progress.end, part.end)
    edit out = samples[at - mixer.origin..end - mixer.origin]
    player.predict(at, edit out)
    progress.frame.add_to(at - progress.start, edit out)
    at = end
  }
}

fn Stretch.next_frame(self, player: Player, start: Size, position: Size, samples: [i32]) -> Progress
    fails Damaged {
  proved require @span.start <= start < @span.end,
    start == @span.start or position <= 8 * @leftover.size
  proved require player.origin <= max(start - history, 0), start - player.origin <= samples.size
  proved require player.has_samples(samples.size)
  claim never panics
  claim if succeeds {
    result.start == start and start < result.end and result.is_at(self, start + 1)
  }

  var input = low_bits.reader(@leftover)
  if start > @span.start {
    input.skip(position) catch _ { panic("the bits that were read are still there") }
  }

  end = min(start + frame_size, @span.end)
  frame = leftover.read_frame(@leftover, edit input, end - start, (edit missed) => {
    player.subtract(samples, start - history, edit missed)
  })

  if end == @span.end and input.remaining() > 0 { fail Damaged {} }
  Progress { position: input.position, frame, start, end }
}
