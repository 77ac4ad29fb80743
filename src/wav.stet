// Finds the samples in a WAV file, and converts between their bytes and numbers.
//
// Nothing else in the file is interpreted. The bytes before and after the samples are kept as they
// are, so time codes and other metadata survive.

// `width` is in bytes, and `full_scale_bits` says which power of two stands for full scale.
pub table Encoding | width: Int | is_float: Bool | full_scale_bits: Int {
  pcm8             | 1          | false          | 7
  pcm16            | 2          | false          | 15
  pcm24            | 3          | false          | 23
  pcm32            | 4          | false          | 31
  float32          | 4          | true           | 23
}

// The header has 16 bits for the number of channels, and 32 for the rate.
pub type Channels = Int where 1 <= it <= 0xffff
pub type Rate = Int where 1 <= it <= 0xffff_ffff

pub data Format { encoding: Encoding, channels: Channels, rate: Rate }

// A frame is one sample for each channel. The first is `start` bytes into the file.
pub data Layout { format: Format, start: Size, frames: Size }

pub table Problem | message: Str {
  not_wav         | "it isn't a WAV file"
  no_samples      | "it has no data chunk"
  bad_format      | "its fmt chunk is missing or doesn't make sense"
  unsupported     | "its samples aren't 8, 16, 24 or 32-bit PCM, or 32-bit float"
}

const pcm_tag = 1
const float_tag = 3
const extensible_tag = 0xfffe
const longest_format = 40

pub fn Format.frame_bytes(self) -> Int { @encoding.width * @channels }

// The offset of a frame in the file.
pub fn Layout.offset_of(self, frame: Int) -> Int { @start + frame * @format.frame_bytes() }

// `read` is given an offset and a size, which are always within the file.
pub fn find_layout<E>(file_size: Size, read: fn(Int, Int) -> List<u8> fails E) -> Layout {
  if file_size < 12 { fail Problem.not_wav }
  riff = read(0, 12)
  is_riff = riff.starts_with("RIFF") or riff.starts_with("RF64") or riff.starts_with("BW64")
  if not is_riff or not riff.ends_with("WAVE") { fail Problem.not_wav }

  var format: Format? = none, long_size: u64? = none, at = 12
  while at <= file_size - 8 {
    header = read(at, 8)
    start = at + 8
    size = Int(header.load_le32(4))
    available = file_size - start
    if header.starts_with("fmt ") {
      format = parse_format(read(start, min(min(size, available), longest_format)))
    } else if header.starts_with("ds64") {
      // A file of over 4 GB has its real sizes here.
      long_size = read(start, min(min(size, available), 16)).le64(8)
    } else if header.starts_with("data") {
      found = format else fail Problem.bad_format

      // A recording that was cut off has fewer bytes than it declares.
      present = Int(min(long_size else u64(size), u64(available)))
      return Layout { format: found, start, frames: present / found.frame_bytes() }
    }

    at = start + size + size % 2
  }

  fail Problem.no_samples
}

fn parse_format(chunk: [u8]) -> Format {
  if chunk.size < 16 { fail Problem.bad_format }
  var tag = chunk.load_le16(0)
  if tag == extensible_tag { tag = chunk.le16(24) else fail Problem.bad_format }
  if tag != pcm_tag and tag != float_tag { fail Problem.unsupported }

  channels = Channels.of(chunk.load_le16(2)) else fail Problem.bad_format
  rate = Rate.of(chunk.load_le32(4)) else fail Problem.bad_format
  frame_bytes = chunk.load_le16(12)
  encoding = Encoding.all.first_where(
    known => known.width * channels == frame_bytes and known.is_float == (tag == float_tag)
  ) else fail Problem.unsupported
  Format { encoding, channels, rate }
}

// Returns the samples of each channel.
pub fn Format.split(self, bytes: [u8]) -> List<List<i32>> {
  require bytes.size % @frame_bytes() == 0

  List.filled_by(@channels, channel => @channel_of(bytes, channel))
}

fn Format.channel_of(self, bytes: [u8], channel: Int) -> List<i32> {
  require 0 <= channel < @channels

  stride = @frame_bytes()
  frames = bytes.size / stride
  first = channel * @encoding.width
  match @encoding {
    :pcm8 => List.filled_by(frames, i => i32(bytes[first + i * stride]) - 128)
    :pcm16 => List.filled_by(frames, i => sample16(bytes.load_le16(first + i * stride)))
    :pcm24 => List.filled_by(frames, i => {
      at = first + i * stride
      sample24(bytes.load_le16(at), bytes[at + 2])
    })
    :pcm32 => List.filled_by(frames, i => i32.wrap(bytes.load_le32(first + i * stride)))
    :float32 => List.filled_by(frames, i => nearest_sample(bytes.load_le32(first + i * stride)))
  }
}

inline fn sample16(bits: u16) -> i32 { i32(i16.wrap(bits)) }
inline fn sample24(low: u16, high: u8) -> i32 { i32(i8.wrap(high)) * 0x1_0000 + i32(low) }

// A float is split into the nearest 24-bit sample, which is what's mixed and predicted, and a
// remainder, which is the difference between its bits and that sample's. Together they give back
// any 32 bits, even those of a NaN.
const float_scale = F64(1 << 23)

fn nearest_sample(bits: u32) -> i32 {
  scaled = F64(F32.from_bits(bits)) * float_scale
  i32(scaled.round_half_even().to_int_clamped(i32.min_value(), i32.max_value()))
}

fn float_bits(sample: i32) -> u32 { F32(F64(sample) / float_scale).bits() }

pub fn Format.remainder_count(self) -> Size {
  if @encoding.is_float { @channels } else { 0 }
}

// Returns each channel's remainders, or no lists at all if the samples aren't floats.
pub fn Format.remainders(self, bytes: [u8]) -> List<List<i32>> {
  stride = @frame_bytes()
  List.filled_by(@remainder_count(), channel => List.filled_by(bytes.size / stride, i => {
    bits = bytes.load_le32(channel * 4 + i * stride)
    i32.wrap(bits -% float_bits(nearest_sample(bits)))
  }))
}

// The reverse of `split` and `remainders`.
pub fn Format.join(self, channels: [List<i32>], remainders: [List<i32>] = []) -> List<u8> {
  require channels.size == @channels, remainders.size == @remainder_count()
  require channels.all(samples => samples.size == channels[0].size)

  stride = @frame_bytes()
  var bytes = List.filled(channels[0].size * stride, u8(0))
  for channel, samples in channels {
    first = channel * @encoding.width
    match @encoding {
      :pcm8 => for i, sample in samples { bytes[first + i * stride] = u8.wrap(sample +% 128) }
      :pcm16 => for i, sample in samples { bytes.store_le16(first + i * stride, u16.wrap(sample)) }
      :pcm24 => for i, sample in samples {
        at = first + i * stride
        bytes.store_le16(at, u16.wrap(sample))
        bytes[at + 2] = u8.wrap(sample >> 16)
      }
      :pcm32 => for i, sample in samples { bytes.store_le32(first + i * stride, u32.wrap(sample)) }
      :float32 => for i, sample in samples {
        bytes.store_le32(first + i * stride, float_bits(sample) +% u32.wrap(remainders[channel][i]))
      }
    }
  }

  bytes
}
