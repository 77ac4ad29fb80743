// Reads a block, whose format is described in block.stet. Unpacking restores each block with this
// code, and so does packing, to check it.

import cursor
import ./channel
import ./damage { Damaged }
import ./leftover { history }
import ./mixer { Input, Span, own_track }
import ./planes { Planes, same_sizes }
import ./stretch
import ./wav

// A window has about this many samples, in all its planes and those of its sources.
const window_samples = 192 << 10
const most_step = 32_768

// Restores a block a window at a time, and passes `keep` the first frame and the bytes of each.
// `channel_counts` says how many channels each of the track's links has, and `are_floats` whether
// they're heard as floats. `hear` is given a link that a window uses, and has to put what it hears
// during that window at the start of the planes.
pub inline fn restore<E>(
  format: wav.Format,
  frames: Size,
  channel_counts: [Size],
  are_floats: [Bool],
  stored: [u8],
  hear: fn(Size, Span, edit [List<i32>]) fails E,
  keep: fn(Int, [u8]) fails E | Damaged,
) fails E | Damaged {
  require are_floats.size == channel_counts.size

  var decoder = Decoder(format, frames, channel_counts, stored)
  step = decoder.step()
  size = min(history + step, frames)
  var heard = room_to_hear(channel_counts, size)
  var samples = planes.silent(format.planes(), size)
  var room = List.filled(min(step, frames) * format.frame_bytes(), u8(0))
  for start in 0..frames by step {
    invariant decoder.is_at(min(start, frames), frames),
      decoder.format == format,
      decoder.has_links(channel_counts)
    invariant samples.size == format.planes(), samples.all(plane => plane.size == size)

    span = Span { start, end: min(start + step, frames) }
    window = channel.window_of(span)
    for link in decoder.links_used(span.end) {
      hear(link, window, edit heard[link])
      if heard[link].any(plane => plane.size != size) {
        panic("hearing leaves the planes' sizes alone")
      }
    }

    decoder.restore(heard, are_floats, span, edit samples)
    edit bytes = room[..span.size() * format.frame_bytes()]
    planes.join(format, samples, start - window.start, edit bytes)
    keep(start, bytes)
  }
}

fn room_to_hear(channel_counts: [Size], size: Size) -> List<Planes> {
  claim never panics
  claim has_shape(result, channel_counts, size)

  channel_counts.map(count => planes.silent(count, size))
}

spec fn has_shape(heard: [Planes], channel_counts: [Size], size: Int) -> Bool {
  heard.size == channel_counts.size and every link, channels in heard {
    channels.size == channel_counts[link] and channels.all(plane => plane.size == size)
  }
}

// The link, and the channel of its track, that an input comes from.
pub data Origin { link: Size, channel: Size }

// Returns each input's origin, given how many channels each link has. Input 0 has none.
pub fn origins(channel_counts: [Size]) -> List<Origin?> {
  claim result.size == 1 + channel_counts.sum()
  claim every origin in result {
    if origin is some(known) { known.link < channel_counts.size }
  }

  var origins: List<Origin?> = [none]
  for link, count in channel_counts {
    for channel in 0..count { origins.push(Origin { link, channel }) }
  }

  origins
}

type Decoder { format: wav.Format, origins: List<Origin?>, planes: List<channel.Decoder> }

// Every plane has been restored as far as `at`.
spec fn Decoder.is_at(self, at: Int, frames: Int) -> Bool {
  @planes.size == @format.planes()
    and every plane in @planes { plane.is_at(at, frames, @origins.size) }
}

spec fn Decoder.has_links(self, channel_counts: [Size]) -> Bool {
  @origins.size == 1 + channel_counts.sum() and @has_only_links(channel_counts.size)
}

spec fn Decoder.has_only_links(self, count: Int) -> Bool {
  every origin in @origins {
    if origin is some(known) { known.link < count }
  }
}

fn Decoder.new(format: wav.Format, frames: Size, channel_counts: [Size], stored: [u8]) -> Decoder
    fails Damaged {
  claim never panics
  claim if succeeds {
    result.format == format and result.is_at(0, frames) and result.has_links(channel_counts)
  }

  inputs = origins(channel_counts)
  var planes = List<channel.Decoder>()
  for coded in parts_of(format, stored) { planes.push(channel.Decoder(coded, frames, inputs.size)) }

  Decoder { format, origins: inputs, planes }
}

// The frames of a window, without its history.
fn Decoder.step(self) -> Int {
  require not @origins.is_empty()
  claim 1024 <= result <= most_step

  (window_samples / (@format.planes() + @origins.size - 1)).round_up(1024).clamp(1024, most_step)
}

// The links that it takes to restore the block as far as `end`. The others needn't be read.
fn Decoder.links_used(self, end: Size) -> List<Size> {
  proved require @planes.all(plane => plane.fits(@origins.size))
  claim never panics
  claim every count: Size {
    if @has_only_links(count) { result.all(link => link < count) }
  }

  var is_used = List.filled(@origins.size, false), links = List<Size>()
  for plane in @planes { plane.mark_inputs(end, edit is_used) }
  for input, origin in @origins {
    if is_used[input] and origin is some(used) { links.push_unique(used.link) }
  }

  links
}

// Restores the span that comes next. What's heard and the planes begin where its window does.
fn Decoder.restore(edit self, heard: [Planes], are_floats: [Bool], span: Span, edit planes: Planes)
    fails Damaged {
  spec size = channel.window_of(span).size()
  spec frames = (old self).frames()
  proved require @is_at(span.start, frames), span.end <= frames, size <= history + most_step
  proved require @origins.size == 1 + heard.sum(channels => channels.size),
    are_floats.size == heard.size
  proved require heard.all(channels => channels.all(plane => plane.size >= size))
  proved require planes.size == @planes.size, planes.all(plane => plane.size >= size)
  claim never panics
  claim @format == old @format, @origins == old @origins, same_sizes(planes, old planes)
  claim if succeeds { @is_at(span.end, frames) }

  for index, edit decoder in @planes {
    invariant every i, plane in @planes {
      plane.is_at(if i < index { span.end } else { span.start }, frames, @origins.size)
    }

    restore_plane(edit decoder, heard, are_floats, span, planes[..index], edit planes[index..])
  }
}

spec fn Decoder.frames(self) -> Int {
  if @planes.first() is some(plane) { plane.frames() } else { 0 }
}

const silence: List<i32> = List.filled(history + most_step, i32(0))

fn restore_plane(
  edit decoder: channel.Decoder,
  heard: [Planes],
  are_floats: [Bool],
  span: Span,
  earlier: [List<i32>],
  edit rest: [List<i32>],
) fails Damaged {
  spec least = channel.window_of(span).size()
  spec frames = (old decoder).frames()
  spec input_count = 1 + heard.sum(channels => channels.size)
  proved require decoder.is_at(span.start, frames, input_count),
    span.end <= frames,
    least <= history + most_step
  proved require heard.all(channels => channels.all(plane => plane.size >= least))
  proved require are_floats.size == heard.size
  proved require earlier.all(plane => plane.size >= least), rest.size > 0, rest[0].size >= least
  claim never panics
  claim same_sizes(rest, old rest)
  claim if succeeds { decoder.is_at(span.end, frames, input_count) }

  size = channel.window_of(span).size()
  var inputs = List<Input>()
  previous = if earlier.is_empty() { silence[..size] } else { earlier[earlier.size - 1][..size] }
  inputs.push(Input { track: own_track, samples: previous })
  for link, channels in heard {
    invariant inputs.size == 1 + heard[..link].sum(each => each.size)

    for samples in channels {
      inputs.push(Input { track: link, samples: samples[..size], is_float: are_floats[link] })
    }
  }

  decoder.restore(inputs, span, edit rest[0][..size])
}

// Returns each channel's header and stretches, without decoding any sound. Those of any remainders
// can follow.
pub fn parse(
  format: wav.Format,
  frames: Size,
  input_count: Size,
  stored: [u8],
  with_remainders: Bool = false,
) -> List<channel.Parsed> fails Damaged {
  claim never panics
  claim if succeeds {
    result.size == (if with_remainders { format.planes() } else { format.channels })
      and result.all(parsed => stretch.covers(parsed.stretches, frames, input_count))
  }

  count = if with_remainders { format.planes() } else { format.channels }
  parts_of(format, stored)[..count].map(coded => channel.parse(coded, frames, input_count))
}

// The bytes of each plane.
pub fn parts_of(format: wav.Format, stored: [u8]) -> List<[u8]> fails Damaged {
  claim if succeeds { result.size == format.planes() }

  var input = cursor.new(stored), parts = List<[u8]>()
  for _ in 0..format.planes() {
    parts.push(input.length_prefixed() catch _ { fail Damaged {} })
  }

  if not input.is_at_end() { fail Damaged {} }
  parts
}
