// Converts between the bytes of a WAV file's frames, and a list of numbers for each channel.
//
// Each way has two steps, which meet in a tile that stays in the fastest cache. One depends only on
// the encoding, and the other only on the number of channels.

import ./floats { nearest_sample }
import ./wav { Encoding, Format }

pub type Planes = List<List<i32>>

pub fn silent(count: Size, frames: Size) -> Planes {
  claim result.size == count and result.all(plane => plane.size == frames)

  List.filled_by(count, _ => List.filled(frames, i32(0)))
}

pub spec fn same_sizes(a: [List<i32>], b: [List<i32>]) -> Bool {
  a.size == b.size and every i in 0..a.size { a[i].size == b[i].size }
}

const lanes = 16
const tile_samples = 3072

fn tile_frames(format: Format) -> Size {
  (tile_samples / format.channels).round_up(lanes).clamp(lanes, tile_samples)
}

// Stores the frames in the planes, from frame `first` on. Those for remainders may be left out.
pub fn split(format: Format, bytes: [u8], edit planes: [List<i32>], first: Size) {
  require bytes.size % format.frame_bytes() == 0,
    planes.size == format.planes() or planes.size == format.channels
  require planes.all(plane => plane.size >= first + bytes.size / format.frame_bytes())
  claim never panics
  claim same_sizes(planes, old planes)

  frames = bytes.size / format.frame_bytes()
  step = tile_frames(format)
  var room = List.filled(min(step, frames) * format.channels, i32(0))
  for start in 0..frames by step {
    size = min(step, frames - start)
    part = bytes[start * format.frame_bytes()..(start + size) * format.frame_bytes()]
    edit tile = room[..size * format.channels]
    widen(format.encoding, part, edit tile)
    deal(tile, edit planes[..format.channels], first + start)
    if planes.size > format.channels {
      to_remainders(part, edit tile)
      deal(tile, edit planes[format.channels..], first + start)
    }
  }
}

// The reverse of `split`.
pub fn join(format: Format, planes: [List<i32>], first: Size, edit bytes: [u8]) {
  require bytes.size % format.frame_bytes() == 0, planes.size == format.planes()
  require planes.all(plane => plane.size >= first + bytes.size / format.frame_bytes())
  claim never panics

  frames = bytes.size / format.frame_bytes()
  step = tile_frames(format)
  var room = List.filled(min(step, frames) * format.channels, i32(0))
  for start in 0..frames by step {
    size = min(step, frames - start)
    edit part = bytes[start * format.frame_bytes()..(start + size) * format.frame_bytes()]
    edit tile = room[..size * format.channels]
    gather(planes[..format.channels], first + start, edit tile)
    narrow(format.encoding, tile, edit part)
    if format.encoding.is_float {
      gather(planes[format.channels..], first + start, edit tile)
      add_remainders(tile, edit part)
    }
  }
}

simd fn widen(encoding: Encoding, bytes: [u8], edit samples: [i32]) {
  require bytes.size == encoding.width * samples.size

  match encoding {
    :pcm8 => for i, edit sample in samples { sample = i32(bytes[i]) - 128 }
    :pcm16 => widen16(bytes, edit samples)
    :pcm24 => widen24(bytes, edit samples)
    :pcm32 => for i, edit sample in samples { sample = i32.wrap(bytes.load_le32(4 * i)) }
    :float32 => for i, edit sample in samples { sample = nearest_sample(bytes.load_le32(4 * i)) }
  }
}

inline fn widen16(bytes: [u8], edit samples: [i32]) {
  require bytes.size == 2 * samples.size

  for i in 0..samples.size { samples[i] = i32(i16.wrap(bytes.load_le16(2 * i))) }
}

// Where each byte of a row comes from, as 3 bytes a sample become 4, and as 4 become 3.
const spreading = byte_order(k => 3 * (k / 4) + max(k % 4 - 1, 0))
const packing = byte_order(k => min(4 * (k / 3) + k % 3, 4 * lanes - 1))

type BytePlace = u8 where it < 4 * lanes

fn byte_order(source: fn(Int) -> Int) -> [BytePlace; 4 * lanes] {
  var order: [BytePlace; 4 * lanes] = [0; 4 * lanes]
  for k in 0..4 * lanes { order[k] = u8(source(k)) }
  order
}

inline fn widen24(bytes: [u8], edit samples: [i32]) {
  require bytes.size == 3 * samples.size

  var at: Size = 0
  while 3 * at + 4 * lanes <= bytes.size {
    // Each sample goes to the top of its lane, and the shift brings it down with its sign.
    part = bytes[3 * at..3 * at + 4 * lanes]
    var packed = [u8(0); 4 * lanes], spread = [u8(0); 4 * lanes]
    for k in 0..4 * lanes { packed[k] = part[k] }
    for k in 0..4 * lanes { spread[k] = packed[spreading[k]] }
    for k in 0..lanes { samples[at + k] = i32.wrap(spread.load_le32(4 * k)) >> 8 }
    at += lanes
  }

  for i in at..samples.size {
    samples[i] = i32(i8.wrap(bytes[3 * i + 2])) * 0x1_0000 + i32(bytes.load_le16(3 * i))
  }
}

simd fn narrow(encoding: Encoding, samples: [i32], edit bytes: [u8]) {
  require bytes.size == encoding.width * samples.size

  match encoding {
    :pcm8 => for i, sample in samples { bytes[i] = u8.wrap(sample +% 128) }
    :pcm16 => narrow16(samples, edit bytes)
    :pcm24 => narrow24(samples, edit bytes)
    :pcm32 => for i, sample in samples { bytes.store_le32(4 * i, u32.wrap(sample)) }
    :float32 => for i, sample in samples { bytes.store_le32(4 * i, floats.bits_of(sample)) }
  }
}

inline fn narrow16(samples: [i32], edit bytes: [u8]) {
  require bytes.size == 2 * samples.size

  for i in 0..samples.size { bytes.store_le16(2 * i, u16.wrap(samples[i])) }
}

inline fn narrow24(samples: [i32], edit bytes: [u8]) {
  require bytes.size == 3 * samples.size

  var at: Size = 0
  while 3 * at + 4 * lanes <= bytes.size {
    // The last quarter of the row is written over by the next.
    var spread = [u8(0); 4 * lanes], packed = [u8(0); 4 * lanes]
    part = samples[at..at + lanes]
    for k in 0..lanes { spread.store_le32(4 * k, u32.wrap(part[k])) }
    for k in 0..4 * lanes { packed[k] = spread[packing[k]] }
    edit out = bytes[3 * at..3 * at + 4 * lanes]
    for k in 0..4 * lanes { out[k] = packed[k] }
    at += lanes
  }

  for i in at..samples.size {
    bytes.store_le16(3 * i, u16.wrap(samples[i]))
    bytes[3 * i + 2] = u8.wrap(samples[i] >> 16)
  }
}

// Deals a tile's samples out to their channels. The usual layouts go a row at a time.
simd fn deal(tile: [i32], edit planes: [List<i32>], first: Size) {
  require planes.size > 0, planes.all(plane => plane.size >= first + tile.size / planes.size)
  claim same_sizes(planes, old planes)

  done = match planes.size {
    1 => deal_rows<1>(tile, edit planes, first)
    2 => deal_rows<2>(tile, edit planes, first)
    6 => deal_rows<6>(tile, edit planes, first)
    8 => deal_rows<8>(tile, edit planes, first)
    else => 0
  }

  count = planes.size
  for channel, edit plane in planes {
    for i, edit sample in plane[first + done..first + tile.size / count] {
      sample = tile[(done + i) * count + channel]
    }
  }
}

inline fn deal_rows<n>(tile: [i32], edit planes: [List<i32>], first: Size) -> Size {
  require planes.size == n, n > 0

  var at: Size = 0
  while n * (at + lanes) <= tile.size {
    part = tile[n * at..n * (at + lanes)]
    var mixed = [[i32(0); lanes]; n], apart = [[i32(0); lanes]; n]
    for r in 0..n {
      for k in 0..lanes { mixed[r][k] = part[r * lanes + k] }
    }

    for channel in 0..n {
      for k in 0..lanes {
        apart[channel][k] = mixed[(k * n + channel) / lanes][(k * n + channel) % lanes]
      }
    }

    for channel in 0..n {
      edit out = planes[channel][first + at..first + at + lanes]
      for k in 0..lanes { out[k] = apart[channel][k] }
    }

    at += lanes
  }

  at
}

// The reverse of `deal`.
simd fn gather(planes: [List<i32>], first: Size, edit tile: [i32]) {
  require planes.size > 0, planes.all(plane => plane.size >= first + tile.size / planes.size)

  done = match planes.size {
    1 => gather_rows<1>(planes, first, edit tile)
    2 => gather_rows<2>(planes, first, edit tile)
    6 => gather_rows<6>(planes, first, edit tile)
    8 => gather_rows<8>(planes, first, edit tile)
    else => 0
  }

  for channel, plane in planes {
    for i, sample in plane[first + done..first + tile.size / planes.size] {
      tile[(done + i) * planes.size + channel] = sample
    }
  }
}

inline fn gather_rows<n>(planes: [List<i32>], first: Size, edit tile: [i32]) -> Size {
  require planes.size == n, n > 0

  var at: Size = 0
  while n * (at + lanes) <= tile.size {
    var apart = [[i32(0); lanes]; n], mixed = [[i32(0); lanes]; n]
    for channel in 0..n {
      part = planes[channel][first + at..first + at + lanes]
      for k in 0..lanes { apart[channel][k] = part[k] }
    }

    for r in 0..n {
      for k in 0..lanes {
        mixed[r][k] = apart[(r * lanes + k) % n][(r * lanes + k) / n]
      }
    }

    edit out = tile[n * at..n * (at + lanes)]
    for r in 0..n {
      for k in 0..lanes { out[r * lanes + k] = mixed[r][k] }
    }

    at += lanes
  }

  at
}

// Replaces each float's nearest sample with its remainder.
simd fn to_remainders(bytes: [u8], edit samples: [i32]) {
  require bytes.size == 4 * samples.size

  for i, edit sample in samples {
    sample = i32.wrap(bytes.load_le32(4 * i) -% floats.bits_of(sample))
  }
}

simd fn add_remainders(remainders: [i32], edit bytes: [u8]) {
  require bytes.size == 4 * remainders.size

  for i, remainder in remainders {
    bytes.store_le32(4 * i, bytes.load_le32(4 * i) +% u32.wrap(remainder))
  }
}
