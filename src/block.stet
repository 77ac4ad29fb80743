// Codes one block of a track. Each channel is stored in turn, after its size. If the samples are
// floats, each channel's remainders follow, as more channels that have no inputs.
//
// A channel's inputs are numbered from 0, which is the channel before it in its own track, or
// silence for the first. Then come the channels of each of the track's links, in order.

import cursor
import ./archive { Role, block_frames }
import ./channel
import ./damage { Damaged }
import ./delay
import ./mixer { Input, Span, is_silent, own_track }
import ./planes { Planes }
import ./wav

// What one link hears during the block.
pub data Source { track: Size, role: Role, channels: Planes }

const silence: List<i32> = List.filled(block_frames, i32(0))

// The first frames of the inputs of the plane that comes after `earlier`.
fn inputs_of(
  format: wav.Format,
  frames: Size,
  earlier: [List<i32>],
  sources: [Source],
) -> List<Input> {
  if earlier.size >= format.channels { return [] }
  previous = if earlier.is_empty() {
    silence[..frames]
  } else {
    earlier[earlier.size - 1][..frames]
  }

  var inputs: List<Input> = [Input { track: own_track, samples: previous }]
  for source in sources {
    for samples in source.channels {
      inputs.push(Input { track: source.track, samples: samples[..frames] })
    }
  }

  inputs
}

// The link, and the channel of its track, that an input comes from.
pub data Origin { link: Size, channel: Size }

// Returns each input's origin, given how many channels each link has. Input 0 has none.
pub fn origins(channel_counts: [Size]) -> List<Origin?> {
  var origins: List<Origin?> = [none]
  for link, count in channel_counts {
    for channel in 0..count { origins.push(Origin { link, channel }) }
  }

  origins
}

pub fn encode(
  format: wav.Format,
  frames: Size,
  sources: [Source],
  planes: [List<i32>],
) -> List<u8> {
  require 0 < frames <= block_frames, planes.size == format.planes()
  require planes.all(samples => samples.size == frames)

  var out = List<u8>()
  for index, samples in planes {
    inputs = inputs_of(format, frames, planes[..index], sources)
    sets = if index < format.channels { choices(sources, index, format.channels) } else { [] }
    cursor.put_length_prefixed(edit out, checked_channel(samples, inputs, sets))
  }

  out
}

fn checked_channel(samples: [i32], inputs: [Input], sets: [List<Size>]) -> List<u8> {
  require samples.size > 0

  // This is checked on every call, so that no slip in the search can cost anyone a sample.
  claim channel.reads_back(result, inputs, samples)

  coded = channel.encode(samples, inputs, sets)
  if not channel.reads_back(coded, inputs, samples) {
    panic("a channel decodes to the samples that it was coded from")
  }

  coded
}

// The sets of inputs to try for a channel. A narrow set is quicker to search, and can't be misled
// by an input that's nearly the right one, as a mix of the same stems is.
fn choices(sources: [Source], channel: Size, channel_count: Size) -> List<List<Size>> {
  var matching = List<Size>(), stems = List<Size>(), everything = List<Size>(), input: Size = 1
  if channel > 0 { everything.push(0) }
  for source in sources {
    for source_channel, samples in source.channels {
      matches = source_channel == channel or source.channels.size != channel_count
      if not is_silent(samples) {
        if source.role is :stem and matches { matching.push(input) }
        if source.role is :stem { stems.push(input) }
        if source.role is :stem or matches { everything.push(input) }
      }

      input += 1
    }
  }

  var sets: List<List<Size>> = [matching, stems, everything]
  sets.dedup()
  sets.filter(set => not set.is_empty())
}

// Returns what no other track explains in a coded block, ready to be folded. It's empty if that's
// next to nothing.
pub fn unexplained(
  format: wav.Format,
  frames: Size,
  sources: [Source],
  planes: [List<i32>],
  stored: [u8],
) -> List<i16> {
  parts = parts_of(format, stored) catch _ { panic("a block that was just coded can be read") }
  var emphasized = List<i16>()
  for index, samples in planes[..format.channels] {
    if sources.is_empty() {
      emphasized.grow_to(frames, 0)
      delay.add_emphasized(samples, index, edit emphasized)
    } else if channel.missed(
      parts[index],
      inputs_of(format, frames, planes[..index], sources),
      samples,
    ) is some(missed) {
      emphasized.grow_to(frames, 0)
      delay.add_emphasized(missed, index, edit emphasized)
    }
  }

  emphasized
}

// Restores a block a window at a time.
pub type Decoder { format: wav.Format, origins: List<Origin?>, planes: List<channel.Decoder> }

// `channel_counts` says how many channels each of the track's links has.
pub fn Decoder.new(
  format: wav.Format,
  frames: Size,
  channel_counts: [Size],
  stored: [u8],
) -> Decoder fails Damaged {
  inputs = origins(channel_counts)
  var planes = List<channel.Decoder>()
  for index, coded in parts_of(format, stored) {
    planes.push(
      channel.Decoder(coded, frames, if index < format.channels { inputs.size } else { 0 })
    )
  }

  Decoder { format, origins: inputs, planes }
}

// The links that it takes to restore the block as far as `end`. The others needn't be read.
pub fn Decoder.links_used(self, end: Size) -> List<Size> {
  var is_used = List.filled(@origins.size, false), links = List<Size>()
  for plane in @planes { plane.mark_inputs(end, edit is_used) }
  for input, origin in @origins {
    if is_used[input] and origin is some(used) { links.push_unique(used.link) }
  }

  links
}

// Restores the span that comes next. The sources and the planes begin where its window does.
pub fn Decoder.restore(edit self, sources: [Source], span: Span, edit planes: Planes)
    fails Damaged {
  size = channel.window_of(span).size()
  for index, edit decoder in @planes {
    restore_plane(edit decoder, @format, sources, span, size, planes[..index], edit planes[index..])
  }
}

fn restore_plane(
  edit decoder: channel.Decoder,
  format: wav.Format,
  sources: [Source],
  span: Span,
  size: Size,
  earlier: [List<i32>],
  edit rest: [List<i32>],
) fails Damaged {
  decoder.restore(inputs_of(format, size, earlier, sources), span, edit rest[0][..size])
}

// Returns each channel's header and stretches, without decoding any sound.
pub fn parse(
  format: wav.Format,
  frames: Size,
  input_count: Size,
  stored: [u8],
) -> List<channel.Parsed> fails Damaged {
  parts_of(format, stored)[..format.channels]
    .map(coded => channel.parse(coded, frames, input_count))
}

fn parts_of(format: wav.Format, stored: [u8]) -> List<[u8]> fails Damaged {
  var input = cursor.new(stored), parts = List<[u8]>()
  for _ in 0..format.planes() {
    parts.push(input.length_prefixed() catch _ { fail Damaged {} })
  }

  if not input.is_at_end() { fail Damaged {} }
  parts
}
