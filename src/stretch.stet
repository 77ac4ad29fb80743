// A stretch is a run of frames in one channel, over which each gain moves in a straight line.
//
// It's stored as its length, its number of ramps, the ramps, and its leftover after that one's
// size. A ramp is `input * 16 + places`, `start` and `change`. All these numbers are varints.
//
// The leftover's history is worked out with this stretch's own ramps, so a stretch's size never
// depends on the ramps of another.

import cursor
import leb128
import cursor/low_bits
import ./damage { Damaged }
import ./leftover { Frame, frame_size, history }
import ./mixer { Mixer, Player, Ramp, Span, is_silent }

pub data Stretch { span: Span, ramps: List<Ramp>, leftover: [u8] }

// A stretch's bytes, the ramps that are in them, and the bytes of each frame of its leftover.
pub type Coded {
  pub readonly span: Span,
  pub readonly ramps: List<Ramp>,
  pub readonly bytes: List<u8>,
  pub readonly frame_sizes: List<Size>,
}

// `samples` is the channel's whole block.
pub fn encode(mixer: Mixer, samples: [i32], span: Span, take ramps: List<Ramp>) -> Coded {
  player = mixer.player(ramps, span)
  var frames = List<u8>(), frame_sizes = List<Size>(), missed = room_for_frame(span)
  for start in span.start..span.end by frame_size {
    edit frame = missed[..history + min(frame_size, span.end - start)]
    player.subtract(samples, start - history, edit frame)
    before = frames.size
    frames = leftover.with_frame(frames, frame)
    frame_sizes.push(frames.size - before)
  }

  var bytes = List<u8>()
  bytes.reserve(header_size(span, ramps) + 4 + frames.size)
  each_header_number(span, ramps, number => leb128.put(edit bytes, number))
  cursor.put_length_prefixed(edit bytes, frames)
  Coded { span, ramps, bytes, frame_sizes }
}

fn room_for_frame(span: Span) -> List<i32> {
  List.filled(history + min(frame_size, span.size()), i32(0))
}

inline fn each_header_number(span: Span, ramps: [Ramp], add: fn(u64)) {
  add(u64(span.size()))
  add(u64(ramps.size))
  for ramp in ramps {
    add(u64(ramp.input * 16 + ramp.places))
    add(zigzag(ramp.start))
    add(zigzag(ramp.change))
  }
}

fn zigzag(value: Int) -> u64 { (u64.wrap(value) <<% 1) ^ u64.wrap(value >> 63) }
fn varint_size(number: u64) -> Int { ((number | 1).bit_width() + 6) / 7 }

fn header_size(span: Span, ramps: [Ramp]) -> Int {
  var size = 0
  each_header_number(span, ramps, number => { size += varint_size(number) })
  size
}

// Whether the stretch would be larger with other ramps. It only codes as much as it takes to tell.
// `coded` has to have come from the same mixer and samples.
pub fn is_larger_with(mixer: Mixer, samples: [i32], coded: Coded, ramps: [Ramp]) -> Bool {
  tested claim if coded == encode(mixer, samples, coded.span, coded.ramps) {
    result == (encode(mixer, samples, coded.span, ramps).bytes.size > coded.bytes.size)
  }

  span = coded.span

  // The most that the leftover may take, after its own size.
  unused = coded.bytes.size - header_size(span, ramps)
  var room = unused - 1
  while room > 0 and room + varint_size(u64(room)) > unused { room -= 1 }

  // A frame stays as it is if the ramps that are cut have only silence to play in it.
  var changed = List<Span>()
  can_stay = is_subsequence(ramps, coded.ramps)
    and (not ramps.is_empty() or mixer.rails.low <= 0 <= mixer.rails.high)
  for i, size in coded.frame_sizes {
    frame = Span {
      start: span.start + i * frame_size,
      end: min(span.start + (i + 1) * frame_size, span.end),
    }

    stays = can_stay and coded.ramps.all(ramp => {
      count(ramps, ramp) == count(coded.ramps, ramp)
        or is_silent(mixer.inputs[ramp.input].samples[max(frame.start - history, 0)..frame.end])
    })

    if stays { room -= size } else { changed.push(frame) }
  }

  if room < 0 { return true }
  player = mixer.player(ramps, span)
  if misses_exceed(player, samples, changed, 8 * room) { return true }

  var missed = room_for_frame(span)
  for frame in changed {
    edit part = missed[..history + frame.size()]
    player.subtract(samples, frame.start - history, edit part)
    room -= leftover.frame_bytes(part)
    if room < 0 { return true }
  }

  false
}

fn count(ramps: [Ramp], wanted: Ramp) -> Int { ramps.count(ramp => ramp == wanted) }

fn is_subsequence(fewer: [Ramp], ramps: [Ramp]) -> Bool {
  var found = 0
  for ramp in ramps {
    if found < fewer.size and fewer[found] == ramp { found += 1 }
  }

  found == fewer.size
}

// Past this many misses, it's quicker to code frames than to count.
const most_counted = 4 * frame_size
const counted_at_once = 512

// Each miss takes at least a bit, so a count often settles it. False only means that it doesn't.
fn misses_exceed(player: Player, samples: [i32], frames: [Span], bits: Int) -> Bool {
  if bits > most_counted or bits >= frames.sum(frame => frame.size()) { return false }
  var missed = [i32(0); counted_at_once], misses = 0
  for frame in frames {
    for start in frame.start..frame.end by counted_at_once {
      edit part = missed[..min(counted_at_once, frame.end - start)]
      player.subtract(samples, start, edit part)
      misses += leftover.count_nonzero(part)
      if misses > bits { return true }
    }
  }

  false
}

// Reads stretches that cover a block of `frames`, and whose ramps name only inputs that exist.
pub fn parse(bytes: [u8], frames: Size, input_count: Size) -> List<Stretch> fails Damaged {
  var input = cursor.new(bytes), stretches = List<Stretch>(), start: Size = 0
  while start < frames {
    {
      size = input.varint_size()
      if not 0 < size <= frames - start { fail Damaged {} }
      var ramps = List<Ramp>()
      for _ in 0..input.varint_size() { ramps.push(parse_ramp(edit input, input_count)) }
      span = Span { start, end: start + size }
      stretches.push(Stretch { span, ramps, leftover: input.length_prefixed() })
      start = span.end
    } catch cursor.Error(_) {
      fail Damaged {}
    }
  }

  if not input.is_at_end() { fail Damaged {} }
  stretches
}

fn parse_ramp(edit input: cursor.Cursor, input_count: Size) -> Ramp {
  both = input.varint_size()
  if both / 16 >= input_count { fail Damaged {} }
  start = input.zigzag_varint()
  Ramp { input: both / 16, places: both % 16, start, change: input.zigzag_varint() }
}

// How far a stretch has been restored: the bits that were read, and the last frame that they held.
pub data Progress { position: Size = 0, frame: Frame = :sparse([]), start: Size = 0, end: Size = 0 }

// Fills in the next part of the stretch. `samples` begins where the mixer's inputs do, and has the
// `history` frames before the part.
pub fn Stretch.restore(self, mixer: Mixer, part: Span, edit progress: Progress, edit samples: [i32])
    fails Damaged {
  player = mixer.player(@ramps, @span)
  var at = part.start
  while at < part.end {
    if at >= progress.end {
      progress = @next_frame(player, at, progress.position, samples)
    }

    end = min(progress.end, part.end)
    edit out = samples[at - mixer.origin..end - mixer.origin]
    player.predict(at, edit out)
    progress.frame.add_to(at - progress.start, edit out)
    at = end
  }
}

fn Stretch.next_frame(self, player: Player, start: Size, position: Size, samples: [i32]) -> Progress
    fails Damaged {
  var input = low_bits.reader(@leftover)
  if start > @span.start {
    input.skip(position) catch _ { panic("the bits that were read are still there") }
  }

  end = min(start + frame_size, @span.end)
  frame = leftover.read_frame(@leftover, edit input, end - start, (edit missed) => {
    player.subtract(samples, start - history, edit missed)
  })

  if end == @span.end and input.remaining() > 0 { fail Damaged {} }
  Progress { position: input.position, frame, start, end }
}
