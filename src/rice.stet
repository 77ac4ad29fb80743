// Rice codes, which spend few bits on small numbers.
//
// With a parameter k, a number is written as `number >> k` zeros, a one, and its low k bits. If
// that would take `escape` zeros or more, it's written as `escape` zeros and all 32 of its bits.

part proofs/rice

import cursor
import cursor/low_bits { Reader }

pub type Parameter = Int where 0 <= it <= 31

const escape = 24

// Maps 0, -1, 1, -2, 2… to 0, 1, 2, 3, 4…
pub inline fn zigzag(value: i32) -> u32 {
  claim from_zigzag(result) == value by bits

  (u32.wrap(value) <<% 1) ^ u32.wrap(value >> 31)
}

pub inline fn from_zigzag(code: u32) -> i32 { i32.wrap((code >> 1) ^ (u32(0) -% (code & 1))) }

// Returns a parameter that suits `count` numbers which add up to `total`.
pub inline fn parameter_for(total: Int, count: Int) -> Parameter {
  require total >= 0, count > 0

  // For a geometric distribution, the best k is close to log2 of the mean.
  ((total + count / 2) / count / 2).bit_width().clamp(0, 31)
}

// The longest code, which is also the most that's written or read in one step.
const word_bits = escape + 32

// How many bits a number takes.
pub inline fn bits(number: u32, k: Parameter) -> u32 {
  claim 1 <= result <= word_bits

  if number >> k < escape { (number >> k) + u32(1 + k) } else { word_bits }
}

pub spec fn total_bits(numbers: [u32], k: Parameter) -> Int {
  numbers.sum(number => bits(number, k))
}

pub spec fn signed_bits(values: [i32], k: Parameter) -> Int {
  values.sum(value => bits(zigzag(value), k))
}

// Writes bits, lowest first, after those in a list.
pub type Writer { out: List<u8>, at: Int, word: u64 = 0, count: Int = 0 }
  claim 0 <= @at < @out.size, 0 <= @count < 8

// How many bits there are, counting those of the list that it began with.
pub spec fn Writer.position(self) -> Int { 8 * @at + @count }

// There's only room for `size` more bytes.
pub inline fn Writer.new(take out: List<u8>, size: Size) -> Writer {
  claim result.position() == 8 * old out.size

  at = out.size
  out.grow_by(size + 8, 0)
  Writer { out, at }
}

pub inline fn Writer.finish(take self) -> List<u8> {
  claim result.size == (@position() + 7) / 8

  @out.truncate(@at + Int(@count > 0))
  take @out
}

pub inline fn Writer.put_bits(edit self, value: u64, size: Int) {
  claim @position() == (old self).position() + size

  append(edit @out, edit @at, edit @word, edit @count, value, size)
}

inline fn append(
  edit out: [u8],
  edit at: Int,
  edit word: u64,
  edit count: Int,
  value: u64,
  size: Int,
) {
  require 0 <= size <= word_bits, 0 <= count < 8
  claim 8 * at + count == 8 * old at + old count + size, 0 <= at < out.size, 0 <= count < 8

  word |= value <<% count
  count += size
  low_bits.flush_bytes(edit out, edit at, edit word, edit count)
}

pub inline fn Writer.put(edit self, number: u32, k: Parameter) {
  claim @position() == (old self).position() + bits(number, k)

  @put_bits(code_of(number, k), bits(number, k))
}

inline fn code_of(number: u32, k: Parameter) -> u64 {
  zeros = Int(number >> k)
  if zeros < escape {
    (((u64(number) & ((u64(1) << k) - 1)) << 1) | 1) << zeros
  } else {
    u64(number) << escape
  }
}

const pairs_at_once = group_size / 2

// Writes a number from each list in turn.
pub inline fn Writer.put_pairs(
  edit self,
  firsts: [u32],
  first_k: Parameter,
  seconds: [u32],
  second_k: Parameter,
  edit words: Words,
) {
  require firsts.size == seconds.size
  claim @position()
    == (old self).position() + total_bits(firsts, first_k) + total_bits(seconds, second_k)

  for start in 0..firsts.size by pairs_at_once {
    size = min(pairs_at_once, firsts.size - start)
    (lefts, rights) = (firsts[start..start + size], seconds[start..start + size])
    var longest = u64(0)
    for i in 0..size {
      invariant words.sizes[..i].sum()
        == total_bits(lefts[..i], first_k) + total_bits(rights[..i], second_k)

      left_size = u64(bits(lefts[i], first_k))
      words.codes[i] =
        code_of(lefts[i], first_k) | (code_of(rights[i], second_k) <<% Int(left_size & 63))
      words.sizes[i] = left_size + u64(bits(rights[i], second_k))
      longest = max(longest, words.sizes[i])
    }

    spec before = @position()
    if longest <= word_bits {
      @put_words(edit words, size)
    } else {
      for i in 0..size {
        invariant @position()
          == before + total_bits(lefts[..i], first_k) + total_bits(rights[..i], second_k)

        @put(lefts[i], first_k)
        @put(rights[i], second_k)
      }
    }
  }
}

// Writes the first words, after joining neighbors for as long as they fit.
inline fn Writer.put_words(edit self, edit words: Words, first: Size) {
  require first <= group_size / 2
  proved require every i in 0..first { words.sizes[i] <= word_bits }
  claim @position() == (old self).position() + (old words).sizes[..first].sum()

  var size = first, at = @at, word = @word, count = @count
  while size > 0 and size % (2 * lanes) == 0 and words.halve(size) {
    invariant words.sizes[..size].sum() == (old words).sizes[..first].sum()

    size /= 2
  }

  edit out = @out[..]
  for i in 0..size {
    invariant 8 * at + count == (old self).position() + words.sizes[..i].sum()

    append(edit out, edit at, edit word, edit count, words.codes[i], Int(words.sizes[i]))
  }

  (@at, @word, @count) = (at, word, count)
}

pub const group_size = 128
const lanes = 8

// Writes signed numbers. The codes of neighbors are joined in vectors, so that fewer and longer
// words are written one by one.
pub inline fn Writer.put_group(edit self, values: [i32], k: Parameter, edit words: Words) {
  require values.size <= group_size
  claim @position() == (old self).position() + signed_bits(values, k)

  whole = values.size - values.size % (4 * lanes)
  var done = 0
  if whole > 0 and words.pair_up(values[..whole], k) {
    @put_words(edit words, whole / 2)
    done = whole
  }

  for value in values[done..] { @put(zigzag(value), k) }
}

// Room for a group's codes while they're joined.
pub type Words { codes: [u64; group_size / 2], sizes: [u64; group_size / 2] }

pub inline fn Words.new() -> Words {
  Words { codes: [0; group_size / 2], sizes: [0; group_size / 2] }
}

// Makes a word of each two values. Returns false if a code is too long for that.
inline fn Words.pair_up(edit self, values: [i32], k: Parameter) -> Bool {
  require values.size <= group_size, values.size % (2 * lanes) == 0
  claim if result { @sizes[..values.size / 2].sum() == signed_bits(values, k) }
  claim if result {
    every i in 0..values.size / 2 { @sizes[i] <= word_bits }
  }

  var most = [u32(0); 2 * lanes]
  for row in 0..values.size / (2 * lanes) {
    invariant every j in 0..2 * lanes * row { zigzag(values[j]) >> k <= most[j % (2 * lanes)] }
    invariant every j in 0..lanes * row {
      @sizes[j] == short_bits(values[2 * j], k) + short_bits(values[2 * j + 1], k)
    }

    part = values[2 * lanes * row..2 * lanes * (row + 1)]
    var codes = [u32(0); 2 * lanes], sizes = [u32(0); 2 * lanes]
    for i in 0..2 * lanes {
      number = zigzag(part[i])
      zeros = number >> k
      most[i] = max(most[i], zeros)

      // These only wrap in a code that's too long, and then none of them is used.
      codes[i] = (((number & ((u32(1) << k) -% 1)) <<% 1) | 1) <<% Int(zeros & 31)
      sizes[i] = zeros +% u32(1 + k)
    }

    var first = [u64(0); lanes], second = [u64(0); lanes]
    var first_size = [u64(0); lanes], second_size = [u64(0); lanes]
    for i in 0..lanes { (first[i], second[i]) = (codes[2 * i], codes[2 * i + 1]) }
    for i in 0..lanes {
      (first_size[i], second_size[i]) = (sizes[2 * i], sizes[2 * i + 1])
    }

    for i in 0..lanes {
      @codes[lanes * row + i] = first[i] | (second[i] <<% Int(first_size[i] & 63))
    }

    for i in 0..lanes { @sizes[lanes * row + i] = first_size[i] +% second_size[i] }
  }

  var zeros = u32(0)
  for i in 0..2 * lanes {
    invariant every j in 0..i { most[j] <= zeros }

    zeros = max(zeros, most[i])
  }

  prove every j in 0..values.size { zigzag(values[j]) >> k <= most[j % (2 * lanes)] <= zeros }
  proof if zeros < escape { pairs_add_up(values, k, @sizes[..values.size / 2]) }
  zeros < escape and Int(zeros) + 1 + k <= word_bits / 2
}

// Joins each two of the first `size` words, unless that would make one too long.
inline fn Words.halve(edit self, size: Size) -> Bool {
  require size <= group_size / 2, size % (2 * lanes) == 0
  proved require every i in 0..size { @sizes[i] <= word_bits }
  claim if result {
    @sizes[..size / 2].sum() == (old @sizes)[..size].sum()
      and every i in 0..size / 2 { @sizes[i] <= word_bits }
  } else {
    @sizes == old @sizes
  }

  var too_long = u64(0)
  for i in 0..size / 2 {
    invariant if too_long <= 63 {
      every j in 0..i { @sizes[2 * j] + @sizes[2 * j + 1] <= word_bits }
    }

    too_long |= word_bits -% (@sizes[2 * i] +% @sizes[2 * i + 1])
  }

  if too_long > 63 { return false }

  for row in 0..size / (2 * lanes) {
    // The joined words are written over the first ones, and never over one that's still to be read.
    invariant every j in 0..lanes * row {
      @sizes[j] == (old @sizes)[2 * j] + (old @sizes)[2 * j + 1]
    }

    invariant every j in lanes * row..size { @sizes[j] == (old @sizes)[j] }

    var codes = [u64(0); lanes], sizes = [u64(0); lanes]
    for i in 0..lanes {
      at = 2 * (lanes * row + i)
      codes[i] = @codes[at] | (@codes[at + 1] <<% Int(@sizes[at] & 63))
      sizes[i] = @sizes[at] +% @sizes[at + 1]
    }

    for i in 0..lanes {
      (@codes[lanes * row + i], @sizes[lanes * row + i]) = (codes[i], sizes[i])
    }
  }

  proof halves_add_up((old @sizes)[..size], @sizes[..size / 2])
  true
}

pub inline fn get(edit input: Reader, k: Parameter) -> u32 fails cursor.Error {
  // The longest code has 56 bits, so one peek holds all of it.
  word = input.peek()
  zeros = word.trailing_zeros()
  if zeros >= escape {
    input.skip(word_bits)
    return u32.wrap(word >> escape)
  }

  input.skip(zeros + 1 + k)
  low = (word >> (zeros + 1)) & ((u64(1) << k) - 1)
  u32.wrap((u64(zeros) << k) | low)
}

// Reads what `put_pairs` wrote, and passes on each pair with its index. `input` has to be a reader
// of `bytes`.
pub inline fn get_pairs(
  bytes: [u8],
  edit input: Reader,
  first_k: Parameter,
  second_k: Parameter,
  count: Size,
  visit: fn(Int, u32, u32),
) fails cursor.Error {
  var done: Size = 0
  while done < count {
    var at = input.position
    while done < count and at / 8 + 8 <= bytes.size {
      // A word has several pairs, unless one of them is long.
      var word = bytes.load_le64(at / 8) >> (at % 8), used = 0
      loop {
        (first, first_zeros) = take_short(edit word, first_k)
        (second, second_zeros) = take_short(edit word, second_k)
        end = used + first_zeros + second_zeros + (first_k + second_k + 2)
        if end > word_bits or first_zeros | second_zeros >= escape { break }
        visit(done, first, second)
        (done, used) = (done + 1, end)
        if done == count { break }
      }

      if used == 0 { break }
      at += used
    }

    input.skip(at - input.position)
    if done < count {
      first = get(edit input, first_k)
      visit(done, first, get(edit input, second_k))
      done += 1
    }
  }
}

// Takes a code from a word, and returns its number and its zeros. The caller has to check from
// those that the code was all in the word, and wasn't an escape.
inline fn take_short(edit word: u64, k: Parameter) -> (u32, Int) {
  zeros = word.trailing_zeros()
  low = ((word >> 1) >> (zeros & 63)) & ((u64(1) << k) - 1)
  word = (word >> (k + 1)) >> (zeros & 63)
  (u32.wrap((u64(zeros) <<% k) | low), zeros)
}

// Reads signed numbers. `input` has to be a reader of `bytes`.
pub inline fn get_group(bytes: [u8], edit input: Reader, k: Parameter, edit values: [i32])
    fails cursor.Error {
  var done = 0
  while done < values.size {
    (count, end) = match k {
      0 => get_unary(bytes, input.position, edit values[done..])
      1..=8 => get_short<4>(bytes, input.position, k, edit values[done..])
      9..=14 => get_short<3>(bytes, input.position, k, edit values[done..])
      else => get_short<2>(bytes, input.position, k, edit values[done..])
    }

    input.skip(end - input.position)
    done += count
    if done < values.size {
      values[done] = i32.wrap(get(edit input, k))
      done += 1
    }
  }

  for edit value in values { value = from_zigzag(u32.wrap(value)) }
}

// Reads `n` codes from each word, and stops early at a long code or near the end of the bytes.
// Returns how many it read, and the position after them.
inline fn get_short<n>(
  bytes: [u8],
  position: Int,
  k: Parameter,
  edit numbers: [i32],
) -> (Size, Int) {
  require position >= 0

  var next = position / 8, word = u64(0), count = 0, done: Size = 0
  if next + 8 > bytes.size { return (0, position) }
  low_bits.refill(bytes, edit next, edit word, edit count)
  word >>= position % 8
  count -= position % 8
  while done + n <= numbers.size and next + 8 <= bytes.size {
    low_bits.refill(bytes, edit next, edit word, edit count)
    var left = count - n * (k + 1), any_zeros = 0
    for i in 0..n {
      (number, zeros) = take_short(edit word, k)
      numbers[done + i] = i32.wrap(number)
      left -= zeros
      any_zeros |= zeros
    }

    if left < 0 or any_zeros >= escape { break }
    count = left
    done += n
  }

  (done, 8 * next - count)
}

const per_word = 16

// Like `get_short`, for a parameter of 0, when each number is just the gap before the next 1.
inline fn get_unary(bytes: [u8], position: Int, edit numbers: [i32]) -> (Size, Int) {
  require position >= 0

  var at = position, done: Size = 0
  while done + per_word <= numbers.size and at / 8 + 8 <= bytes.size {
    var word = bytes.load_le64(at / 8) >> (at % 8), used = 0
    for i in 0..per_word {
      one = word.trailing_zeros()
      numbers[done + i] = i32(one - used)
      word &= word -% 1
      used = one + 1
    }

    // With fewer zeros than an escape in all, none of the codes can be one.
    if used >= per_word + escape { break }
    at += used
    done += per_word
  }

  (done, at)
}
