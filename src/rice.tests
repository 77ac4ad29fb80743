import cursor/low_bits
import ./sounds

fn written(numbers: [u32], k: Parameter) -> List<u8> {
  var out = Writer([], 7 * numbers.size)
  for number in numbers { out.put(number, k) }
  out.finish()
}

test "the code, worked by hand" {
  // 9 is two zeros, a one, and the low bits 01. The first bit written is a byte's lowest.
  expect written([9], 2) == [0b01_100]
  expect written([0, 1, 0], 0) == [0b1_10_1]
  expect written([0x0403_0201], 0) == [0, 0, 0, 1, 2, 3, 4]
}

test "any numbers read back with any parameter" (numbers: List<u32>, k: Parameter) {
  bytes = written(numbers, k)
  var input = low_bits.reader(bytes)
  for number in numbers { expect get(edit input, k) == number }
  expect input.remaining() < 8
}

test "numbers on both sides of the escape read back" {
  for k in 0..27 {
    numbers = [u32((escape << k) - 1), u32(escape << k), u32.max_value()]
    bytes = written(numbers, k)
    var input = low_bits.reader(bytes)
    for number in numbers { expect get(edit input, k) == number }
  }
}

test "a code that's cut short is refused" {
  bytes = written([1000], 9)
  var input = low_bits.reader(bytes[..1])
  expect get(edit input, 9) fails cursor.Error { .. }
}

test parameter_for {
  0, 100         => 0
  100, 100       => 0
  300, 100       => 1
  100_000, 100   => 9
  0xffff_ffff, 1 => 31
}

// Mostly short codes, with a few that may be of any length.
test "a group is written and read as its numbers would be one by one" (
  k: Parameter,
  seed: u8,
  spikes: List<(u8, i32)>,
) {
  size = each(group_size, 1 + seed % 127)
  var values = sounds.hiss(seed, size, min((1 + seed % 5) << k, 1 << 30) / 2)
  for (at, value) in spikes.first_items(seed % 3) { values[Int(at) % size] = value >> (at % 32) }

  var out = Writer([], 7 * size), words = Words()
  out.put_group(values, k, edit words)
  bytes = out.finish()
  expect bytes == written(values.map(zigzag), k)
  expect bytes.size == values.sum(value => Int(bits(zigzag(value), k))).ceil_div(8)

  var input = low_bits.reader(bytes), read = List.filled(size, i32(7))
  get_group(bytes, edit input, k, edit read)
  expect read == values and input.remaining() < 8
}

test "pairs are written and read as their numbers would be one by one" (
  ks: [Parameter; 2],
  seed: u8,
  spikes: List<(u8, u32)>,
) {
  (first_k, second_k) = (ks[0] / each(1, 8), ks[1] / each(1, 8))
  var firsts = sounds.hiss(seed, seed, min(1 << first_k, 1 << 30)).map(zigzag)
  seconds = sounds.hiss(1, seed, min(1 << second_k, 1 << 30)).map(zigzag)
  for (at, value) in spikes.first_items(2) {
    if at < seed { firsts[at] = value >> (at % 32) }
  }

  var out = Writer([], 14 * Int(seed)), plainly = Writer([], 14 * Int(seed)), words = Words()
  out.put_pairs(firsts, first_k, seconds, second_k, edit words)
  for i, first in firsts {
    plainly.put(first, first_k)
    plainly.put(seconds[i], second_k)
  }

  bytes = out.finish()
  expect bytes == plainly.finish()
  var input = low_bits.reader(bytes), read = List<(Size, u32, u32)>()
  get_pairs(
    bytes,
    edit input,
    first_k,
    second_k,
    seed,
    (i, first, second) => read.push((i, first, second)),
  )
  expect read == List.filled_by(seed, i => (Size(i), firsts[i], seconds[i]))
    and input.remaining() < 8
}
