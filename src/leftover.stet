// Codes the samples that nothing else explains: all of a stem, or what a mix's ramps leave over.
//
// The samples are cut into frames of 4096. Each frame is padded to a whole byte, and its first bit
// says which of two kinds it is:
//
//   0, sparse     For a frame that's mostly zeros. It has the count of the others, and if there are
//                 any, two Rice parameters and then each one's gap and value.
//   1, predicted  It has a predictor, and then its errors in groups of 128. Each group starts with
//                 the change in its Rice parameter.
//
// Every list of samples here starts with `history` earlier ones, which both sides already know.

import cursor
import cursor/low_bits { Reader, Writer }
import ./damage { Damaged }
import ./lpc { Predictor }
import ./rice

pub const history = lpc.max_order

const frame_size = 4096
const group_size = 128
const count_parameter = 5

pub fn encode(samples: [i32]) -> List<u8> {
  require samples.size >= history

  var out = List<u8>()
  for start in 0..samples.size - history by frame_size {
    out.append(encode_frame(samples[start..min(start + history + frame_size, samples.size)]))
  }

  out
}

// Fills in the samples that follow the history.
pub fn decode(bytes: [u8], edit samples: [i32]) fails Damaged {
  require samples.size >= history

  var input = low_bits.reader(bytes)
  for start in 0..samples.size - history by frame_size {
    end = min(start + history + frame_size, samples.size)
    decode_frame(edit input, edit samples[start..end]) catch cursor.Error(_) { fail Damaged {} }
  }

  if input.remaining() > 0 { fail Damaged {} }
}

fn encode_frame(samples: [i32]) -> List<u8> {
  frame = samples[history..]
  count = count_nonzero(frame)
  if count > frame.size / 2 { return encode_predicted(samples) }

  // A predicted frame takes at least a bit for each sample.
  sparse = encode_sparse(frame, count)
  if sparse.size <= frame.size / 8 { return sparse }
  predicted = encode_predicted(samples)
  if predicted.size < sparse.size { predicted } else { sparse }
}

fn decode_frame(edit input: Reader, edit samples: [i32]) {
  if input.unsigned(1) == 0 {
    decode_sparse(edit input, edit samples[history..])
  } else {
    decode_predicted(edit input, edit samples)
  }

  _ = input.align()
}

pub simd fn count_nonzero(samples: [i32]) -> Int {
  var count = 0
  for sample in samples { count += Int(sample != 0) }
  count
}

simd fn total_of_codes(samples: [i32]) -> Int {
  var total = 0
  for sample in samples { total += rice.zigzag(sample) }
  total
}

fn encode_sparse(frame: [i32], count: Int) -> List<u8> {
  var out = Writer.new()
  out.put(0, 1)
  rice.put(edit out, u32(count), count_parameter)
  if count == 0 { return out.finish() }

  gap_parameter = rice.parameter_for(frame.size - count, count)
  value_parameter = rice.parameter_for(total_of_codes(frame) - count, count)
  out.put(gap_parameter, 5)
  out.put(value_parameter, 5)
  var next = 0
  for at, sample in frame {
    if sample == 0 { continue }
    rice.put(edit out, u32(at - next), gap_parameter)
    rice.put(edit out, rice.zigzag(sample) - 1, value_parameter)
    next = at + 1
  }

  out.finish()
}

fn decode_sparse(edit input: Reader, edit frame: [i32]) {
  frame.fill(0)
  count = rice.get(edit input, count_parameter)
  if count == 0 { return }

  gap_parameter = input.unsigned(5)
  value_parameter = input.unsigned(5)
  var next = 0
  for _ in 0..count {
    at = next + rice.get(edit input, gap_parameter)
    if at >= frame.size { fail Damaged {} }
    code = rice.get(edit input, value_parameter).checked_add(1) else fail Damaged {}
    frame[at] = rice.from_zigzag(code)
    next = at + 1
  }
}

fn encode_predicted(samples: [i32]) -> List<u8> {
  predictor = Predictor.fit(samples[history..])
  var out = Writer.new()
  out.put(1, 1)
  put_predictor(edit out, predictor)

  var parameter: rice.Parameter = 0
  for group in predictor.errors(samples).chunks(group_size) {
    next = rice.parameter_for(total_of_codes(group), group.size)
    rice.put(edit out, rice.zigzag(i32(next - parameter)), 0)
    parameter = next
    for error in group { rice.put(edit out, rice.zigzag(error), parameter) }
  }

  out.finish()
}

fn decode_predicted(edit input: Reader, edit samples: [i32]) {
  predictor = get_predictor(edit input)
  var parameter: rice.Parameter = 0
  for start in history..samples.size by group_size {
    change = rice.from_zigzag(rice.get(edit input, 0))
    parameter = rice.Parameter.of(parameter + change) else fail Damaged {}
    for edit error in samples[start..min(start + group_size, samples.size)] {
      error = rice.from_zigzag(rice.get(edit input, parameter))
    }
  }

  predictor.restore(edit samples)
}

fn put_predictor(edit out: Writer, predictor: Predictor) {
  out.put(predictor.weights.size, 5)
  if predictor.weights.is_empty() { return }

  parameter = rice.parameter_for(total_of_codes(predictor.weights), predictor.weights.size)
  out.put(predictor.shift, 5)
  out.put(parameter, 5)
  for weight in predictor.weights { rice.put(edit out, rice.zigzag(weight), parameter) }
}

fn get_predictor(edit input: Reader) -> Predictor {
  order = lpc.Order.of(input.unsigned(5)) else fail Damaged {}
  if order == 0 { return Predictor {} }

  shift = input.unsigned(5)
  parameter = input.unsigned(5)
  var weights = List<i32>()
  for _ in 0..order {
    weights.push(rice.from_zigzag(rice.get(edit input, parameter)))
  }

  Predictor { weights, shift }
}
