// Codes one block of a track. Each channel is stored in turn, after its size. If the samples are
// floats, each channel's remainders follow, as more channels.
//
// A channel's inputs are numbered from 0, which is the one that's stored before it in the block, or
// silence for the first. Then come the channels of each of the track's links, in order. The
// catalog says whether those of floats are heard in full.

import cursor
import leb128
import ./archive { Role, block_frames }
import ./atlas { window_frames }
import ./channel
import ./damage { Damaged }
import ./decoder
import ./delay
import ./mixer { Input, is_silent, own_track }
import ./planes { Planes }
import ./wav

// What one link hears during the block. The channels may be floats' bits.
pub data Source { track: Size, role: Role, channels: Planes, is_float: Bool = false }

const silence: List<i32> = List.filled(block_frames, i32(0))

// The inputs of the plane that comes after `earlier`.
fn inputs_of(frames: Size, earlier: [List<i32>], sources: [Source]) -> List<Input> {
  previous = if earlier.is_empty() {
    silence[..frames]
  } else {
    earlier[earlier.size - 1][..frames]
  }

  var inputs: List<Input> = [Input { track: own_track, samples: previous }]
  for source in sources {
    for samples in source.channels {
      inputs.push(Input {
        track: source.track,
        samples: samples[..frames],
        is_float: source.is_float,
      })
    }
  }

  inputs
}

// The bytes are each plane's after its size, and in each plane every ramp pays for itself.
pub spec fn is_audited(stored: [u8], frames: Size, sources: [Source], planes: [List<i32>]) -> Bool {
  any parts: List<List<u8>> { is_made_of(stored, parts, frames, sources, planes) }
}

spec fn is_made_of(
  stored: [u8],
  parts: [List<u8>],
  frames: Size,
  sources: [Source],
  planes: [List<i32>],
) -> Bool {
  parts.size == planes.size
    and stored == parts.flat_map(part => leb128.encoding(part.size) + part)
    and every i in 0..planes.size {
      channel.is_audited(parts[i], planes[i], inputs_of(frames, planes[..i], sources))
    }
}

// Codes the planes, without the check that `pack` makes.
pub fn encode(
  format: wav.Format,
  frames: Size,
  sources: [Source],
  planes: [List<i32>],
) -> List<u8> {
  require 0 < frames <= block_frames, planes.size == format.planes()
  require planes.all(samples => samples.size == frames)
  claim is_audited(result, frames, sources, planes)

  var parts = List<List<u8>>()
  for index in 0..planes.size {
    invariant parts.size == index
    invariant every i in 0..index {
      channel.is_audited(parts[i], planes[i], inputs_of(frames, planes[..i], sources))
    }

    inputs = inputs_of(frames, planes[..index], sources)
    parts.push(encode_plane(format, sources, planes, index, inputs))
  }

  var out = List<u8>()
  for i, part in parts {
    invariant out == parts[..i].flat_map(each => leb128.encoding(each.size) + each)

    cursor.put_length_prefixed(edit out, part)
  }

  // These are the parts that `is_audited` says exist.
  prove is_made_of(out, parts, frames, sources, planes)
  out
}

fn encode_plane(
  format: wav.Format,
  sources: [Source],
  planes: [List<i32>],
  index: Size,
  inputs: [Input],
) -> List<u8> {
  claim channel.is_audited(result, planes[index], inputs)

  count = format.channels
  if index >= count {
    // Input 0 is only another channel's remainders here, so it's no use.
    sets = choices(sources, index - count, count, has_previous: false)
    return channel.encode_remainders(planes[index], planes[index - count], inputs, sets)
  }

  // Floats that have no remainders were rounded as 24-bit samples are.
  is_finer = format.encoding.is_float and not is_silent(planes[count + index])
  sets = choices(sources, index, count, has_previous: index > 0)
  channel.encode(planes[index], inputs, sets, if is_finer { :via_float } else { :half_even })
}

// Codes a block for an archive. `sound` is its bytes in the WAV file, which `planes` were split
// from.
pub fn pack(format: wav.Format, sources: [Source], planes: [List<i32>], sound: [u8]) -> List<u8> {
  // This is checked on every call, so that no slip in the coder can cost anyone a sample.
  claim restores(format, sources, result, sound)
  claim is_audited(result, sound.size / format.frame_bytes(), sources, planes)

  stored = encode(format, sound.size / format.frame_bytes(), sources, planes)
  if not restores(format, sources, stored, sound) {
    panic("a block is restored to the bytes that it was coded from")
  }

  stored
}

// Whether the stored bytes give exactly `sound`, when they're read as unpacking reads them.
pub fn restores(format: wav.Format, sources: [Source], stored: [u8], sound: [u8]) -> Bool {
  var matched = 0
  decoder.restore(
    format,
    sound.size / format.frame_bytes(),
    sources.map(source => source.channels.size),
    sources.map(source => source.is_float),
    stored,
    (link, window, edit heard) => for i, edit plane in heard {
      plane[..window.size()].copy_from(sources[link].channels[i][window.start..window.end])
    },
    (_, bytes) => {
      if not sound[matched..].starts_with(bytes) { fail Damaged {} }
      matched += bytes.size
    },
  ) catch Damaged(_) {
    return false
  }

  matched == sound.size
}

// The sets of inputs to try for a channel. A narrow set is quicker to search, and can't be misled
// by an input that's nearly the right one, as a mix of the same stems is.
fn choices(
  sources: [Source],
  channel: Size,
  channel_count: Size,
  has_previous: Bool,
) -> List<List<Size>> {
  var matching = List<Size>(), stems = List<Size>(), everything = List<Size>(), input: Size = 1
  if has_previous { everything.push(0) }
  for source in sources {
    for source_channel, samples in source.channels {
      matches = source_channel == channel or source.channels.size != channel_count
      if not is_silent(samples) {
        if source.role is :stem and matches { matching.push(input) }
        if source.role is :stem { stems.push(input) }
        if source.role is :stem or matches { everything.push(input) }
      }

      input += 1
    }
  }

  var sets: List<List<Size>> = [matching, stems, everything]
  sets.dedup()
  sets.filter(set => not set.is_empty())
}

// Returns what no other track explains in a coded block, ready to be folded. It's empty if that's
// next to nothing.
pub fn unexplained(
  format: wav.Format,
  frames: Size,
  sources: [Source],
  planes: [List<i32>],
  stored: [u8],
) -> List<i16> {
  parts = decoder.parts_of(format, stored) catch _ {
    panic("a block that was just coded can be read")
  }

  var emphasized = List<i16>()
  for index, samples in planes[..format.channels] {
    if sources.is_empty() {
      emphasized.grow_to(frames, 0)
      delay.add_emphasized(samples, index, edit emphasized)
    } else if channel.missed(parts[index], inputs_of(frames, planes[..index], sources), samples)
        is some(missed) {
      emphasized.grow_to(frames, 0)
      delay.add_emphasized(missed, index, edit emphasized)
    }
  }

  emphasized
}

// Roughly the bytes that a coded block's leftovers take in each of its windows.
pub fn window_costs(
  format: wav.Format,
  frames: Size,
  sources: [Source],
  stored: [u8],
) -> List<Size> {
  inputs = 1 + sources.sum(source => source.channels.size)
  channels = decoder.parse(format, frames, inputs, stored) catch _ {
    panic("a block that was just coded can be read")
  }

  var costs = List.filled(frames.ceil_div(window_frames), Size(0))
  for parsed in channels {
    for stretch in parsed.stretches {
      span = stretch.span
      for i in span.start / window_frames..span.end.ceil_div(window_frames) {
        shared = min(span.end, (i + 1) * window_frames) - max(span.start, i * window_frames)
        costs[i] += stretch.leftover.size * shared / span.size()
      }
    }
  }

  costs
}
