// Reads a block, whose format is described in block.stet. Unpacking restores each block with this
// code, and so does packing, to check it.

import cursor
import ./channel
import ./damage { Damaged }
import ./leftover { history }
import ./mixer { Input, Span, own_track }
import ./planes { Planes }
import ./wav

// A window has about this many samples, in all its planes and those of its sources.
const window_samples = 192 << 10
const most_step = 32_768

// Restores a block a window at a time, and passes its bytes to `keep` in order. `channel_counts`
// says how many channels each of the track's links has. `hear` is given a link that a window uses,
// and has to put what it hears during that window at the start of the planes.
pub inline fn restore<E>(
  format: wav.Format,
  frames: Size,
  channel_counts: [Size],
  stored: [u8],
  hear: fn(Size, Span, edit [List<i32>]) fails E,
  keep: fn([u8]) fails E | Damaged,
) fails E | Damaged {
  var decoder = Decoder(format, frames, channel_counts, stored)
  step = (window_samples / (format.planes() + decoder.origins.size - 1)).round_up(1024)
    .clamp(1024, most_step)
  size = min(history + step, frames)
  var heard = channel_counts.map(count => planes.silent(count, size))
  var samples = planes.silent(format.planes(), size)
  var room = List.filled(min(step, frames) * format.frame_bytes(), u8(0))
  for start in 0..frames by step {
    span = Span { start, end: min(start + step, frames) }
    window = channel.window_of(span)
    for link in decoder.links_used(span.end) { hear(link, window, edit heard[link]) }
    decoder.restore(heard, span, edit samples)
    edit bytes = room[..span.size() * format.frame_bytes()]
    planes.join(format, samples, start - window.start, edit bytes)
    keep(bytes)
  }
}

// The link, and the channel of its track, that an input comes from.
pub data Origin { link: Size, channel: Size }

// Returns each input's origin, given how many channels each link has. Input 0 has none.
pub fn origins(channel_counts: [Size]) -> List<Origin?> {
  var origins: List<Origin?> = [none]
  for link, count in channel_counts {
    for channel in 0..count { origins.push(Origin { link, channel }) }
  }

  origins
}

type Decoder { format: wav.Format, origins: List<Origin?>, planes: List<channel.Decoder> }

fn Decoder.new(format: wav.Format, frames: Size, channel_counts: [Size], stored: [u8]) -> Decoder
    fails Damaged {
  inputs = origins(channel_counts)
  var planes = List<channel.Decoder>()
  for index, coded in parts_of(format, stored) {
    planes.push(
      channel.Decoder(coded, frames, if index < format.channels { inputs.size } else { 0 })
    )
  }

  Decoder { format, origins: inputs, planes }
}

// The links that it takes to restore the block as far as `end`. The others needn't be read.
fn Decoder.links_used(self, end: Size) -> List<Size> {
  var is_used = List.filled(@origins.size, false), links = List<Size>()
  for plane in @planes { plane.mark_inputs(end, edit is_used) }
  for input, origin in @origins {
    if is_used[input] and origin is some(used) { links.push_unique(used.link) }
  }

  links
}

// Restores the span that comes next. What's heard and the planes begin where its window does.
fn Decoder.restore(edit self, heard: [Planes], span: Span, edit planes: Planes) fails Damaged {
  for index, edit decoder in @planes {
    restore_plane(edit decoder, @format, heard, span, planes[..index], edit planes[index..])
  }
}

const silence: List<i32> = List.filled(history + most_step, i32(0))

fn restore_plane(
  edit decoder: channel.Decoder,
  format: wav.Format,
  heard: [Planes],
  span: Span,
  earlier: [List<i32>],
  edit rest: [List<i32>],
) fails Damaged {
  size = channel.window_of(span).size()
  var inputs = List<Input>()
  if earlier.size < format.channels {
    previous = if earlier.is_empty() { silence[..size] } else { earlier[earlier.size - 1][..size] }
    inputs.push(Input { track: own_track, samples: previous })
    for link, channels in heard {
      for samples in channels { inputs.push(Input { track: link, samples: samples[..size] }) }
    }
  }

  decoder.restore(inputs, span, edit rest[0][..size])
}

// Returns each channel's header and stretches, without decoding any sound.
pub fn parse(
  format: wav.Format,
  frames: Size,
  input_count: Size,
  stored: [u8],
) -> List<channel.Parsed> fails Damaged {
  parts_of(format, stored)[..format.channels]
    .map(coded => channel.parse(coded, frames, input_count))
}

// The bytes of each plane.
pub fn parts_of(format: wav.Format, stored: [u8]) -> List<[u8]> fails Damaged {
  var input = cursor.new(stored), parts = List<[u8]>()
  for _ in 0..format.planes() {
    parts.push(input.length_prefixed() catch _ { fail Damaged {} })
  }

  if not input.is_at_end() { fail Damaged {} }
  parts
}
