// Codes the samples that nothing else explains: all of a stem, or what a mix's ramps leave over.
//
// The samples are cut into frames of 4096. Each frame is padded to a whole byte, and its first bit
// says which of two kinds it is:
//
//   0, sparse     For a frame that's mostly zeros. It has the count of the others, and if there are
//                 any, two Rice parameters and then each one's gap and value.
//   1, predicted  It has a predictor, and then its errors in groups of 128. Each group starts with
//                 the change in its Rice parameter.
//
// Every list of samples here starts with `history` earlier ones, which both sides already know.

part proofs/leftover

import cursor
import masks
import cursor/low_bits { Reader }
import ./damage { Damaged }
import ./lpc { Predictor }
import ./rice { Writer, group_size }

pub const history = lpc.max_order
pub const frame_size = 4096

const count_parameter = 5

// How a frame is to be coded, and how many bytes that takes.
data Coding { size: Size, kind: Kind }

pub spec fn miss_count(samples: [i32]) -> Int { samples.count(sample => sample != 0) }

type Kind =
  | sparse(gaps: Codes, values: Codes)
  | predicted(predictor: Predictor, errors: List<i32>, parameters: Parameters)

// Each group's Rice parameter.
type Parameters = [u8; frame_size / group_size]

data Codes { numbers: List<u32>, parameter: rice.Parameter }

inline fn Codes.new(take numbers: List<u32>) -> Codes {
  var total = 0
  for number in numbers { total += number }
  Codes { numbers, parameter: rice.parameter_for(total, max(numbers.size, 1)) }
}

inline fn Codes.bits(self) -> Int {
  claim result == rice.total_bits(@numbers, @parameter), result >= @numbers.size

  var total = 0
  for number in @numbers { total += rice.bits(number, @parameter) }
  total
}

// A parameter below this isn't worth a second look.
const large_parameter = 8

// A few huge numbers raise the mean far above the rest, as where a float's sign is missed. It may
// then be cheaper to let those escape.
fn Codes.despite_outliers(take self) -> Codes {
  claim result.numbers == old @numbers

  if @parameter < large_parameter { return self }
  var best = @parameter, least = @bits()
  for parameter in 0..best by 2 {
    @parameter = parameter
    bits = @bits()
    if bits < least { (best, least) = (parameter, bits) }
  }

  @parameter = best
  self
}

// The bytes that `with_frame` would add. That's at least a bit for each sample that isn't 0.
pub fn frame_bytes(samples: [i32]) -> Size {
  claim 8 * result >= miss_count(samples[history..])

  best_coding(samples).size
}

fn best_coding(samples: [i32]) -> Coding {
  require history < samples.size <= history + frame_size
  claim result.is_exact(), 8 * result.size >= miss_count(samples[history..])

  frame = samples[history..]
  count = count_nonzero(frame)
  if count > frame.size / 2 { return predicted_coding(samples, Predictor.fit(frame)) }

  // A predicted frame takes at least a bit for each sample.
  sparse = sparse_coding(frame, count)
  if sparse.size <= frame.size / 8 { return sparse }

  // If the samples take little more than that as they are, then a predictor has nothing to gain.
  total = total_of_codes(frame)
  if total < frame.size and 8 * sparse.size <= frame.size + total { return sparse }
  predicted =
    predicted_coding(samples, if total < frame.size { Predictor {} } else { Predictor.fit(frame) })
  if predicted.size < sparse.size { predicted } else { sparse }
}

const lanes = 16

pub simd fn count_nonzero(samples: [i32]) -> Size {
  require samples.size <= history + frame_size
  claim result == miss_count(samples)

  var counts = [u32(0); lanes]
  whole = samples.size - samples.size % lanes
  for at in 0..whole by lanes {
    invariant counts.sum() == miss_count(samples[..at])

    part = samples[at..at + lanes]
    for k in 0..lanes {
      invariant counts.sum() == miss_count(samples[..at + k])

      counts[k] = counts[k] +% if part[k] != 0 { 1 } else { 0 }
    }
  }

  var count = u32(0)
  for k in 0..lanes {
    invariant count == counts[..k].sum(), count <= k * whole

    count = count +% counts[k]
  }

  Int(count) + samples[whole..].count(sample => sample != 0)
}

simd fn total_of_codes(samples: [i32]) -> Int {
  var total = 0
  for sample in samples { total += rice.zigzag(sample) }
  total
}

simd fn sparse_coding(frame: [i32], count: Size) -> Coding {
  require frame.size <= frame_size, count <= frame.size
  claim result.is_exact(), 8 * result.size >= count

  var gaps = List.filled(count, u32(0)), values = List.filled(count, u32(0))
  var found = 0, next = 0, start: Size = 0
  while found < count {
    var misses = if start + 64 <= frame.size {
      part = frame[start..start + 64]
      masks.bitmask_x64(k => part[k] != 0)
    } else {
      last_misses(frame[start..])
    }

    while misses != 0 {
      at = start + masks.first_set_bit(misses)
      (gaps[found], values[found]) = (u32(at - next), rice.zigzag(frame[at]) - 1)
      (found, next, misses) = (found + 1, at + 1, masks.clear_first_set_bit(misses))
    }

    start += 64
  }

  gap_codes = Codes(gaps)
  value_codes = Codes(values).despite_outliers()
  var bits = 1 + Int(rice.bits(u32(count), count_parameter))
  if count > 0 { bits += 10 + gap_codes.bits() + value_codes.bits() }
  Coding { size: bits.ceil_div(8), kind: :sparse(gap_codes, value_codes) }
}

fn last_misses(samples: [i32]) -> u64 {
  require samples.size < 64

  var misses = u64(0)
  for k, sample in samples { misses |= u64(Int(sample != 0)) << k }
  misses
}

simd fn predicted_coding(samples: [i32], take predictor: Predictor) -> Coding {
  require history < samples.size <= history + frame_size
  claim result.is_exact(), 8 * result.size >= samples.size - history

  errors = predictor.errors(samples)
  var bits = 1 + 5, parameters: Parameters = [0; frame_size / group_size], last = 0
  if not predictor.weights.is_empty() { bits += 10 + weight_codes(predictor).bits() }
  for group in 0..errors.size.ceil_div(group_size) {
    invariant bits == 1 + predictor_bits(predictor) + groups_bits(errors, parameters, group)
    invariant last == parameter_at(parameters, group - 1),
      bits >= min(group * group_size, errors.size)

    start = group * group_size
    (parameter, group_bits) = if start + group_size <= errors.size {
      measure_whole_group(errors[start..start + group_size])
    } else {
      measure_group(errors[start..])
    }

    bits += Int(rice.bits(rice.zigzag(i32(parameter - last)), 0)) + group_bits
    spec before = parameters
    (parameters[group], last) = (u8(parameter), parameter)
    proof later_parameters_are_ignored(errors, before, parameters, group)
  }

  Coding { size: bits.ceil_div(8), kind: :predicted(predictor, errors, parameters) }
}

inline fn weight_codes(predictor: Predictor) -> Codes { Codes(predictor.weights.map(rice.zigzag)) }

// Returns a group's Rice parameter, and the bits of its codes.
inline fn measure_group(errors: [i32]) -> (rice.Parameter, Int) {
  require 0 < errors.size <= group_size
  claim result.1 == rice.signed_bits(errors, result.0), result.1 >= errors.size

  var total = 0, bits = u32(0)
  for error in errors { total += rice.zigzag(error) }
  parameter = rice.parameter_for(total, errors.size)
  for i, error in errors {
    invariant bits == rice.signed_bits(errors[..i], parameter), i <= bits <= 56 * i

    bits = bits +% rice.bits(rice.zigzag(error), parameter)
  }

  (parameter, bits)
}

inline fn measure_whole_group(errors: [i32]) -> (rice.Parameter, Int) {
  require errors.size == group_size
  claim result.1 == rice.signed_bits(errors, result.0), result.1 >= errors.size

  var codes = [[u32(0); lanes]; group_size / lanes], totals = [u64(0); lanes / 2]
  for row in 0..group_size / lanes {
    invariant every r in 0..row {
      every k in 0..lanes { codes[r][k] == rice.zigzag(errors[lanes * r + k]) }
    }

    for k in 0..lanes { codes[row][k] = rice.zigzag(errors[lanes * row + k]) }
    for k in 0..lanes / 2 {
      totals[k] = totals[k] +% u64(codes[row][k]) +% u64(codes[row][lanes / 2 + k])
    }
  }

  var total = u64(0)
  for k in 0..lanes / 2 { total = total +% totals[k] }
  parameter = rice.parameter_for(Int(total), group_size)

  var sizes = [u32(0); lanes], bits = u32(0)
  for row in 0..group_size / lanes {
    invariant sizes.sum() == rice.signed_bits(errors[..lanes * row], parameter)
    invariant every k in 0..lanes { row <= sizes[k] <= 56 * row }

    for k in 0..lanes {
      invariant sizes.sum() == rice.signed_bits(errors[..lanes * row + k], parameter)

      sizes[k] = sizes[k] +% rice.bits(codes[row][k], parameter)
    }
  }

  for k in 0..lanes {
    invariant bits == sizes[..k].sum(), 8 * k <= bits <= 8 * 56 * k

    bits = bits +% sizes[k]
  }

  (parameter, bits)
}

// Adds a frame, which comes after its history in `samples`.
pub simd fn with_frame(take bytes: List<u8>, samples: [i32]) -> List<u8> {
  claim result.size == old bytes.size + frame_bytes(samples)

  coding = best_coding(samples)
  var out = Writer(bytes, coding.size), words = rice.Words()
  match coding.kind {
    :sparse(gaps, values) => {
      out.put_bits(0, 1)
      out.put(u32(gaps.numbers.size), count_parameter)
      if not gaps.numbers.is_empty() {
        out.put_bits(u64(gaps.parameter), 5)
        out.put_bits(u64(values.parameter), 5)
      }

      out.put_pairs(gaps.numbers, gaps.parameter, values.numbers, values.parameter, edit words)
    }
    :predicted(predictor, errors, parameters) => {
      out.put_bits(1, 1)
      put_predictor(edit out, predictor)
      var last = 0
      for group in 0..errors.size.ceil_div(group_size) {
        invariant out.position()
          == 8 * old bytes.size
            + 1
            + predictor_bits(predictor)
            + groups_bits(errors, parameters, group)
        invariant last == parameter_at(parameters, group - 1)

        parameter = Int(parameters[group])
        out.put(rice.zigzag(i32(parameter - last)), 0)
        start = group * group_size
        out.put_group(errors[start..min(start + group_size, errors.size)], parameter, edit words)
        last = parameter
      }
    }
  }

  out.finish()
}

// A frame that has been read. A predicted one's samples come after their history.
pub type Frame = sparse(List<Miss>) | predicted(List<i32>)

// It has `size` samples, and a sparse one lists them in order.
pub spec fn Frame.has_size(self, size: Int) -> Bool {
  match self {
    :sparse(misses) => is_in_order(misses)
    :predicted(all) => all.size == history + size
  }
}

spec fn is_in_order(misses: [Miss]) -> Bool {
  every j in 0..misses.size {
    every i in 0..j { misses[i].at <= misses[j].at }
  }
}

pub data Miss { at: u16, value: i32 }

// `input` has to be a reader of `bytes`. `find_history` is only asked if the frame needs that.
pub inline fn read_frame(
  bytes: [u8],
  edit input: Reader,
  size: Size,
  find_history: fn(edit [i32]),
) -> Frame fails Damaged {
  require size <= frame_size
  claim if succeeds { result.has_size(size) }
  claim input.position + input.remaining() == old input.position + (old input).remaining()

  frame: Frame = {
    if input.unsigned(1) == 0 {
      Frame.sparse(decode_sparse(bytes, edit input, size))
    } else {
      var samples = List.filled(history + size, i32(0))
      find_history(edit samples[..history])
      decode_predicted(bytes, edit input, edit samples)
      Frame.predicted(samples)
    }
  } catch cursor.Error(_) {
    fail Damaged {}
  }

  _ = input.align()
  frame
}

// Adds the frame's samples from `first` on.
pub fn Frame.add_to(self, first: Size, edit samples: [i32]) {
  proved require any size: Size { @has_size(size) and first + samples.size <= size }
  claim never panics

  match self {
    :sparse(misses) => for miss in misses[misses.partition_point(miss => miss.at < first)..] {
      at = Int(miss.at) - first
      if at >= samples.size { break }
      samples[at] = samples[at] +% miss.value
    }
    :predicted(all) => add(all[history + first..history + first + samples.size], edit samples)
  }
}

simd fn add(missed: [i32], edit samples: [i32]) {
  require missed.size == samples.size

  for i in 0..samples.size { samples[i] = samples[i] +% missed[i] }
}

simd fn decode_sparse(bytes: [u8], edit input: Reader, size: Size) -> List<Miss> {
  require size <= frame_size
  claim never panics
  claim if succeeds { is_in_order(result) }
  claim input.position + input.remaining() == old input.position + (old input).remaining()

  count = rice.get(edit input, count_parameter)
  if count == 0 { return [] }
  if count > size { fail Damaged {} }

  gap_parameter = input.unsigned(5)
  value_parameter = input.unsigned(5)
  var misses = List.filled(count, Miss { at: 0, value: 0 }), next = 0
  rice.get_pairs(bytes, edit input, gap_parameter, value_parameter, count, (i, gap, code) => {
    invariant misses.size == count, 0 <= next <= i << 32
    invariant if next <= size {
      is_in_order(misses[..i]) and misses[..i].all(miss => miss.at < next)
    }

    at = next + Int(gap)
    misses[i] = Miss { at: u16.wrap(at), value: rice.from_zigzag(code +% 1) }
    next = at + 1
  })

  // Nothing has wrapped if the last is within the frame, and none is 0.
  if next > size or misses.count(miss => miss.value == 0) > 0 { fail Damaged {} }
  misses
}

simd fn decode_predicted(bytes: [u8], edit input: Reader, edit samples: [i32]) {
  require samples.size >= history
  claim never panics
  claim input.position + input.remaining() == old input.position + (old input).remaining()

  predictor = get_predictor(edit input)
  var parameter: rice.Parameter = 0
  for start in history..samples.size by group_size {
    change = rice.from_zigzag(rice.get(edit input, 0))
    parameter = rice.Parameter.of(parameter + change) else fail Damaged {}
    end = min(start + group_size, samples.size)
    rice.get_group(bytes, edit input, parameter, edit samples[start..end])
  }

  predictor.restore(edit samples)
}

inline fn put_predictor(edit out: Writer, predictor: Predictor) {
  claim out.position() == (old out).position() + predictor_bits(predictor)

  out.put_bits(u64(predictor.weights.size), 5)
  if predictor.weights.is_empty() { return }

  codes = weight_codes(predictor)
  out.put_bits(u64(predictor.shift), 5)
  out.put_bits(u64(codes.parameter), 5)
  for i, code in codes.numbers {
    invariant out.position()
      == (old out).position() + 15 + rice.total_bits(codes.numbers[..i], codes.parameter)

    out.put(code, codes.parameter)
  }
}

fn get_predictor(edit input: Reader) -> Predictor {
  order = lpc.Order.of(input.unsigned(5)) else fail Damaged {}
  if order == 0 { return Predictor {} }

  shift = input.unsigned(5)
  parameter = input.unsigned(5)
  var weights = List<i32>()
  for _ in 0..order {
    weights.push(rice.from_zigzag(rice.get(edit input, parameter)))
  }

  Predictor { weights, shift }
}
