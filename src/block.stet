// Codes one block of a track. Each channel is stored in turn, after its size. If the samples are
// floats, each channel's remainders follow, as more channels that have no inputs.
//
// A channel's inputs are numbered from 0, which is the channel before it in its own track, or
// silence for the first. Then come the channels of each of the track's links, in order.

import cursor
import ./archive { Role, block_frames }
import ./channel
import ./damage { Damaged }
import ./mixer { Input, is_silent }
import ./planes { Planes }
import ./wav

// What one link hears during the block.
pub data Source { track: Size, role: Role, channels: Planes }

// Stands for the block's own track, in an Input.
const own_track = -1

const silence: List<i32> = List.filled(block_frames, i32(0))

// The inputs of the plane that comes after `earlier`.
fn inputs_of(
  format: wav.Format,
  frames: Size,
  earlier: [List<i32>],
  sources: [Source],
) -> List<Input> {
  if earlier.size >= format.channels { return [] }
  previous = if earlier.is_empty() { silence[..frames] } else { earlier[earlier.size - 1][..] }
  var inputs: List<Input> = [Input { track: own_track, samples: previous }]
  for source in sources {
    for samples in source.channels { inputs.push(Input { track: source.track, samples }) }
  }

  inputs
}

// The link, and the channel of its track, that an input comes from.
pub data Origin { link: Size, channel: Size }

// Returns each input's origin, given how many channels each link has. Input 0 has none.
pub fn origins(channel_counts: [Size]) -> List<Origin?> {
  var origins: List<Origin?> = [none]
  for link, count in channel_counts {
    for channel in 0..count { origins.push(Origin { link, channel }) }
  }

  origins
}

pub fn encode(
  format: wav.Format,
  frames: Size,
  sources: [Source],
  planes: [List<i32>],
) -> List<u8> {
  require 0 < frames <= block_frames, planes.size == format.planes()
  require planes.all(samples => samples.size == frames)

  tested claim decode(format, frames, sources, result) == planes

  var out = List<u8>()
  for index, samples in planes {
    inputs = inputs_of(format, frames, planes[..index], sources)
    sets = if index < format.channels { choices(sources, index, format.channels) } else { [] }
    cursor.put_length_prefixed(edit out, checked_channel(samples, inputs, sets))
  }

  out
}

fn checked_channel(samples: [i32], inputs: [Input], sets: [List<Size>]) -> List<u8> {
  require samples.size > 0

  // This is checked on every call, so that no slip in the search can cost anyone a sample.
  claim channel.decode(result, samples.size, inputs) == samples

  coded = channel.encode(samples, inputs, sets)
  decoded = channel.decode(coded, samples.size, inputs) catch _ {
    panic("a channel that was just coded can be read")
  }

  if decoded != samples {
    panic("a channel decodes to the samples that it was coded from")
  }

  coded
}

// The sets of inputs to try for a channel. A narrow set is quicker to search, and can't be misled
// by an input that's nearly the right one, as a mix of the same stems is.
fn choices(sources: [Source], channel: Size, channel_count: Size) -> List<List<Size>> {
  var matching = List<Size>(), stems = List<Size>(), everything = List<Size>(), input: Size = 1
  if channel > 0 { everything.push(0) }
  for source in sources {
    for source_channel, samples in source.channels {
      matches = source_channel == channel or source.channels.size != channel_count
      if not is_silent(samples) {
        if source.role is :stem and matches { matching.push(input) }
        if source.role is :stem { stems.push(input) }
        if source.role is :stem or matches { everything.push(input) }
      }

      input += 1
    }
  }

  var sets: List<List<Size>> = [matching, stems, everything]
  sets.dedup()
  sets.filter(set => not set.is_empty())
}

pub fn decode(format: wav.Format, frames: Size, sources: [Source], stored: [u8]) -> Planes
    fails Damaged {
  require frames <= block_frames

  var planes = List<List<i32>>()
  for coded in parts_of(format, stored) {
    samples = channel.decode(coded, frames, inputs_of(format, frames, planes, sources))
    planes.push(samples)
  }

  planes
}

// Returns each channel's header and stretches, without decoding any sound.
pub fn parse(
  format: wav.Format,
  frames: Size,
  input_count: Size,
  stored: [u8],
) -> List<channel.Parsed> fails Damaged {
  parts_of(format, stored)[..format.channels]
    .map(coded => channel.parse(coded, frames, input_count))
}

fn parts_of(format: wav.Format, stored: [u8]) -> List<[u8]> fails Damaged {
  var input = cursor.new(stored), parts = List<[u8]>()
  for _ in 0..format.planes() {
    parts.push(input.length_prefixed() catch _ { fail Damaged {} })
  }

  if not input.is_at_end() { fail Damaged {} }
  parts
}
