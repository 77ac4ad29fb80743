// Finds the samples in a WAV file.
//
// Nothing else in the file is interpreted. The bytes before and after the samples are kept as they
// are, so time codes and other metadata survive.

// `width` is in bytes, and `full_scale_bits` says which power of two stands for full scale.
pub table Encoding | width: Int | is_float: Bool | full_scale_bits: Int {
  pcm8             | 1          | false          | 7
  pcm16            | 2          | false          | 15
  pcm24            | 3          | false          | 23
  pcm32            | 4          | false          | 31
  float32          | 4          | true           | 23
}

// The header has 16 bits for the number of channels, and 32 for the rate.
pub type Channels = Int where 1 <= it <= 0xffff
pub type Rate = Int where 1 <= it <= 0xffff_ffff

// A track with more is neither packed nor unpacked, since each channel takes memory to restore.
pub const most_channels = 256

pub data Format { encoding: Encoding, channels: Channels, rate: Rate }

// A frame is one sample for each channel. The first is `start` bytes into the file.
pub data Layout { format: Format, start: Size, frames: Size }

pub table Problem | message: Str {
  not_wav         | "it isn't a WAV file"
  no_samples      | "it has no data chunk"
  bad_format      | "its fmt chunk is missing or doesn't make sense"
  unsupported     | "its samples aren't 8, 16, 24 or 32-bit PCM, or 32-bit float"
  too_wide        | "it has more than 256 channels"
}

const pcm_tag = 1
const float_tag = 3
const extensible_tag = 0xfffe
const longest_format = 40

// Padding or a tag at the end of a file isn't in a chunk, but there's never more of it than this.
const most_stray_bytes = 4096

pub fn Format.frame_bytes(self) -> Int { @encoding.width * @channels }

// A plane is the numbers of one channel. Floats have a second set, for their remainders.
pub fn Format.planes(self) -> Size {
  if @encoding.is_float { 2 * @channels } else { @channels }
}

// Whether its samples end at an offset that a file can have.
pub fn Layout.fits(self) -> Bool {
  claim result == (@start + @frames * @format.frame_bytes() <= 1 << 56)

  @frames <= ((1 << 56) - @start) / @format.frame_bytes()
}

// The offset of a frame in the file.
pub fn Layout.offset_of(self, frame: Int) -> Int { @start + frame * @format.frame_bytes() }

// `read` is given an offset and a size, which are always within the file.
pub fn find_layout<E>(file_size: Size, read: fn(Int, Int) -> List<u8> fails E) -> Layout {
  if file_size < 12 { fail Problem.not_wav }
  riff = read(0, 12)
  is_riff = riff.starts_with("RIFF") or riff.starts_with("RF64") or riff.starts_with("BW64")
  if not is_riff or not riff.ends_with("WAVE") { fail Problem.not_wav }

  var format: Format? = none, long_size: u64? = none, at = 12
  while at <= file_size - 8 {
    header = read(at, 8)
    start = at + 8
    size = Int(header.load_le32(4))
    available = file_size - start
    if header.starts_with("fmt ") {
      format = parse_format(read(start, min(min(size, available), longest_format)))
    } else if header.starts_with("ds64") {
      // A file of over 4 GB has its real sizes here.
      long_size = read(start, min(min(size, available), 16)).le64(8)
    } else if header.starts_with("data") {
      found = format else fail Problem.bad_format

      // A recording that was cut off has fewer bytes than it declares.
      declared = Int(min(long_size else u64(size), u64(available)))

      // One whose header was never finished has more, and so has a plain WAV file of over 4 GB.
      is_whole = is_metadata(start + declared + declared % 2, file_size, read)
      present = if is_whole { declared } else { available }
      return Layout { format: found, start, frames: present / found.frame_bytes() }
    }

    at = start + size + size % 2
  }

  fail Problem.no_samples
}

// Whether the rest of a file is whole chunks, or too short to be worth coding as sound.
fn is_metadata<E>(start: Int, file_size: Size, read: fn(Int, Int) -> List<u8> fails E) -> Bool {
  if file_size - start <= most_stray_bytes { return true }
  var at = start
  while at <= file_size - 8 {
    header = read(at, 8)
    size = Int(header.load_le32(4))
    if size > file_size - at - 8 or header[..4].any(byte => byte is not ' '..='~') { return false }
    at += 8 + size + size % 2
  }

  at >= file_size
}

fn parse_format(chunk: [u8]) -> Format {
  if chunk.size < 16 { fail Problem.bad_format }
  var tag = chunk.load_le16(0)
  if tag == extensible_tag { tag = chunk.le16(24) else fail Problem.bad_format }
  if tag != pcm_tag and tag != float_tag { fail Problem.unsupported }

  channels = Channels.of(chunk.load_le16(2)) else fail Problem.bad_format
  if channels > most_channels { fail Problem.too_wide }
  rate = Rate.of(chunk.load_le32(4)) else fail Problem.bad_format
  frame_bytes = chunk.load_le16(12)
  encoding = Encoding.all.first_where(
    known => known.width * channels == frame_bytes and known.is_float == (tag == float_tag)
  ) else fail Problem.unsupported
  Format { encoding, channels, rate }
}
