import cursor/low_bits

fn written(numbers: [u32], k: Parameter) -> List<u8> {
  var out = Writer.new()
  for number in numbers { put(edit out, number, k) }
  out.finish()
}

test "the code, worked by hand" {
  // 9 is two zeros, a one, and the low bits 01. The first bit written is a byte's lowest.
  expect written([9], 2) == [0b01_100]
  expect written([0, 1, 0], 0) == [0b1_10_1]
  expect written([0x0403_0201], 0) == [0, 0, 0, 1, 2, 3, 4]
}

test "any numbers read back with any parameter" (numbers: List<u32>, k: Parameter) {
  bytes = written(numbers, k)
  var input = low_bits.reader(bytes)
  for number in numbers { expect get(edit input, k) == number }
  expect input.remaining() < 8
}

test "numbers on both sides of the escape read back" {
  for k in 0..27 {
    numbers = [u32((escape << k) - 1), u32(escape << k), u32.max_value()]
    bytes = written(numbers, k)
    var input = low_bits.reader(bytes)
    for number in numbers { expect get(edit input, k) == number }
  }
}

test "a code that's cut short is refused" {
  bytes = written([1000], 9)
  var input = low_bits.reader(bytes[..1])
  expect get(edit input, 9) fails cursor.Error { .. }
}

test parameter_for {
  0, 100         => 0
  100, 100       => 0
  300, 100       => 1
  100_000, 100   => 9
  0xffff_ffff, 1 => 31
}
