import ./plain
import ./sounds

fn after_silence(samples: [i32]) -> List<i32> { List.filled(history, i32(0)) + samples }

fn encode(samples: [i32]) -> List<u8> {
  var out = List<u8>()
  for start in 0..samples.size - history by frame_size {
    frame = samples[start..min(start + history + frame_size, samples.size)]
    before = out.size
    out = with_frame(out, frame)
    expect out.size - before == frame_bytes(frame)
    expect 8 * (out.size - before) >= frame[history..].count(sample => sample != 0)
  }

  out
}

fn decode(bytes: [u8], edit samples: [i32]) fails Damaged {
  var input = low_bits.reader(bytes)
  for start in history..samples.size by frame_size {
    earlier = copy samples[start - history..start]
    edit frame = samples[start..min(start + frame_size, samples.size)]
    frame.fill(0)
    read = read_frame(bytes, edit input, frame.size, (edit wanted) => wanted.copy_from(earlier))
    middle = frame.size / 3
    read.add_to(0, edit frame[..middle])
    read.add_to(middle, edit frame[middle..])
  }

  if input.remaining() > 0 { fail Damaged {} }
}

// Checks the round trip, and returns the size.
fn checked_size(samples: [i32]) -> Int {
  bytes = encode(samples)
  var decoded = samples[..history] + List.filled(samples.size - history, i32(77))
  var plainly_decoded = copy decoded
  decode(bytes, edit decoded)
  plain.decode_leftover(bytes, edit plainly_decoded)
  expect decoded == samples and plainly_decoded == samples
  bytes.size
}

test "any samples read back, after any history" (earlier: [i32; history], samples: List<i32>) {
  _ = checked_size(earlier[..] + samples)
}

test "any mostly silent samples read back" (spikes: List<(u8, i32)>) {
  var samples = List.filled(256, i32(0))
  for (at, value) in spikes { samples[at] = value }
  _ = checked_size(after_silence(samples))
}

test "sound reads back at the edges of groups and frames" {
  size = each(1, 127, 128, 129, 4095, 4096, 4097, 8193)
  _ = checked_size(after_silence(sounds.ringing(1, size, 500_000.0)))
}

test "the loudest samples read back" {
  swings = List.filled_by(300, i => if i % 3 == 0 { i32.min_value() } else { i32.max_value() })
  _ = checked_size(after_silence(swings))
}

test "silence takes a byte for each frame" {
  expect checked_size(after_silence(List.filled(3 * frame_size, i32(0)))) == 3
}

test "a rare miss takes under two bytes" {
  misses = List.filled_by(frame_size, i => i32(if i % 100 == 50 { 1 } else { 0 }))
  expect checked_size(after_silence(misses)) < 2 * 41
}

test "prediction removes the ringing, and leaves only the noise that drives it" {
  // The samples take 14 bits as they are. The noise has 2,100 values, which is 11 bits.
  expect checked_size(after_silence(sounds.ringing(1, 4000, 3000.0))) * 8 < 4000 * 117 / 10
}

test "bytes that are cut short or run on are refused" {
  var samples = after_silence(sounds.ringing(1, 200, 3000.0))
  bytes = encode(samples)
  for size in 0..bytes.size { expect decode(bytes[..size], edit samples) fails Damaged {} }
  expect decode(bytes + [0], edit samples) fails Damaged {}
}

test "no bytes make the decoder panic" (bytes: List<u8>, size: u8) {
  var samples = List.filled(history + size, i32(0))
  decode(bytes, edit samples) catch Damaged(_) {}
}

test "changed bytes read as the plain reader reads them" (level: u8, changes: List<(u16, u8)>) {
  samples = after_silence(sounds.ringing(level, 700, (F64(level) / 8.0 - 3.0).exp2()))
  var bytes = encode(samples)
  for (at, byte) in changes.first_items(2) { bytes[Int(at) % bytes.size] = byte }
  var fast = copy samples, slow = copy samples
  decode(bytes, edit fast) catch Damaged(_) {
    expect plain.decode_leftover(bytes, edit slow) fails Damaged {}
    return
  }

  plain.decode_leftover(bytes, edit slow)
  expect fast == slow
}
