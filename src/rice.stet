// Rice codes, which spend few bits on small numbers.
//
// With a parameter k, a number is written as `number >> k` zeros, a one, and its low k bits. If
// that would take `escape` zeros or more, it's written as `escape` zeros and all 32 of its bits.

import cursor
import cursor/low_bits { Reader, Writer }

pub type Parameter = Int where 0 <= it <= 31

const escape = 24

// Maps 0, -1, 1, -2, 2… to 0, 1, 2, 3, 4…
pub inline fn zigzag(value: i32) -> u32 {
  claim from_zigzag(result) == value by bits

  (u32.wrap(value) <<% 1) ^ u32.wrap(value >> 31)
}

pub inline fn from_zigzag(code: u32) -> i32 { i32.wrap((code >> 1) ^ (u32(0) -% (code & 1))) }

// Returns a parameter that suits `count` numbers which add up to `total`.
pub fn parameter_for(total: Int, count: Int) -> Parameter {
  require total >= 0, count > 0

  // For a geometric distribution, the best k is close to log2 of the mean.
  ((total + count / 2) / count / 2).bit_width().clamp(0, 31)
}

pub inline fn put(edit out: Writer, number: u32, k: Parameter) {
  zeros = Int(number >> k)
  if zeros >= escape {
    out.put(0, escape)
    out.put(number, 32)
  } else if zeros + 1 + k <= 32 {
    out.put(((Int(number) << 1) | 1) << zeros, zeros + 1 + k)
  } else {
    out.put(1 << zeros, zeros + 1)
    out.put(number, k)
  }
}

pub inline fn get(edit input: Reader, k: Parameter) -> u32 fails cursor.Error {
  // The longest code has 56 bits, so one peek holds all of it.
  word = input.peek()
  zeros = word.trailing_zeros()
  if zeros >= escape {
    input.skip(escape + 32)
    return u32.wrap(word >> escape)
  }

  input.skip(zeros + 1 + k)
  low_bits = (word >> (zeros + 1)) & ((u64(1) << k) - 1)
  u32.wrap((u64(zeros) << k) | low_bits)
}
