// Codes one block of a track. Each channel is stored in turn, after its size. If the samples are
// floats, each channel's remainders follow, as more channels that have no inputs.
//
// A channel's inputs are numbered from 0, which is the channel before it in its own track, or
// silence for the first. Then come the channels of each of the track's links, in order.

import cursor
import ./archive { Role }
import ./channel
import ./damage { Damaged }
import ./mixer { Input }
import ./wav

// What one link hears during the block.
pub data Source { track: Size, role: Role, channels: List<List<i32>> }

// Stands for the block's own track, in an Input.
const own_track = -1

fn inputs_of(previous: [i32], sources: [Source]) -> List<Input> {
  var inputs: List<Input> = [Input { track: own_track, samples: previous }]
  for source in sources {
    for samples in source.channels { inputs.push(Input { track: source.track, samples }) }
  }

  inputs
}

// The link, and the channel of its track, that an input comes from.
pub data Origin { link: Size, channel: Size }

// Returns each input's origin, given how many channels each link has. Input 0 has none.
pub fn origins(channel_counts: [Size]) -> List<Origin?> {
  var origins: List<Origin?> = [none]
  for link, count in channel_counts {
    for channel in 0..count { origins.push(Origin { link, channel }) }
  }

  origins
}

// `sound` is the block's part of the WAV file.
pub fn encode(format: wav.Format, frames: Size, sources: [Source], sound: [u8]) -> List<u8> {
  require frames > 0, sound.size == frames * format.frame_bytes()

  // This is checked on every call, so that no slip in the search can cost anyone a sample.
  claim decode(format, frames, sources, result) == sound

  channels = format.split(sound)
  silence = List.filled(frames, i32(0))
  var out = List<u8>()
  for index, samples in channels {
    inputs = inputs_of(if index == 0 { silence } else { channels[index - 1] }, sources)
    coded = channel.encode(samples, inputs, choices(sources, index, channels.size))
    cursor.put_length_prefixed(edit out, coded)
  }

  for remainders in format.remainders(sound) {
    cursor.put_length_prefixed(edit out, channel.encode(remainders, [], []))
  }

  decoded = decode(format, frames, sources, out) catch _ {
    panic("a block that was just coded can be read")
  }

  if decoded != sound { panic("a block decodes to the sound that it was coded from") }
  out
}

// The sets of inputs to try for a channel. A narrow set is quicker to search, and can't be misled
// by an input that's nearly the right one, as a mix of the same stems is.
fn choices(sources: [Source], channel: Size, channel_count: Size) -> List<List<Size>> {
  var matching = List<Size>(), stems = List<Size>(), everything = List<Size>(), input: Size = 1
  if channel > 0 { everything.push(0) }
  for source in sources {
    for source_channel, samples in source.channels {
      matches = source_channel == channel or source.channels.size != channel_count
      if samples.any(sample => sample != 0) {
        if source.role is :stem and matches { matching.push(input) }
        if source.role is :stem { stems.push(input) }
        if source.role is :stem or matches { everything.push(input) }
      }

      input += 1
    }
  }

  var sets: List<List<Size>> = [matching, stems, everything]
  sets.dedup()
  sets.filter(set => not set.is_empty())
}

pub fn decode(format: wav.Format, frames: Size, sources: [Source], stored: [u8]) -> List<u8>
    fails Damaged {
  silence = List.filled(frames, i32(0))
  var channels = List<List<i32>>()
  parts = parts_of(format, stored)
  for coded in parts[..format.channels] {
    samples = channel.decode(coded, frames, inputs_of(channels.last() else silence, sources))
    channels.push(samples)
  }

  format.join(channels, parts[format.channels..].map(coded => channel.decode(coded, frames, [])))
}

// Returns each channel's header and stretches, without decoding any sound.
pub fn parse(
  format: wav.Format,
  frames: Size,
  input_count: Size,
  stored: [u8],
) -> List<channel.Parsed> fails Damaged {
  parts_of(format, stored)[..format.channels]
    .map(coded => channel.parse(coded, frames, input_count))
}

fn parts_of(format: wav.Format, stored: [u8]) -> List<[u8]> fails Damaged {
  var input = cursor.new(stored), parts = List<[u8]>()
  for _ in 0..format.channels + format.remainder_count() {
    parts.push(input.length_prefixed() catch _ { fail Damaged {} })
  }

  if not input.is_at_end() { fail Damaged {} }
  parts
}
