// A plain reader of the format, one bit and one sample at a time, to compare the fast code with.
// It shares only the parsing of a channel's header and ramps.

import cursor
import cursor/low_bits { Reader }
import ./channel
import ./damage { Damaged }
import ./mixer { Input, Mixer, Ramp, Span }

const history = 16

pub fn rice_code(edit input: Reader, k: Int) -> u32 {
  var zeros = 0
  while zeros < 24 and input.unsigned(1) == 0 { zeros += 1 }
  if zeros == 24 { u32(input.unsigned(32)) } else { u32.wrap((zeros << k) + input.unsigned(k)) }
}

fn signed(code: Int) -> Int {
  if code % 2 == 0 { code / 2 } else { -(code + 1) / 2 }
}

// Fills in the samples that follow the history.
pub fn decode_leftover(bytes: [u8], edit samples: [i32]) fails Damaged {
  var input = low_bits.reader(bytes)
  for start in history..samples.size by 4096 {
    end = min(start + 4096, samples.size)
    {
      if input.unsigned(1) == 0 {
        decode_sparse(edit input, edit samples[start..end])
      } else {
        decode_predicted(edit input, edit samples[start - history..end])
      }
    } catch cursor.Error(_) {
      fail Damaged {}
    }

    _ = input.align()
  }

  if input.remaining() > 0 { fail Damaged {} }
}

fn decode_sparse(edit input: Reader, edit frame: [i32]) {
  frame.fill(0)
  count = rice_code(edit input, 5)
  if count == 0 { return }

  gap_parameter = input.unsigned(5)
  value_parameter = input.unsigned(5)
  var at = -1
  for _ in 0..count {
    at += 1 + Int(rice_code(edit input, gap_parameter))
    if at >= frame.size { fail Damaged {} }
    frame[at] = i32.of(signed(Int(rice_code(edit input, value_parameter)) + 1)) else fail Damaged {}
  }
}

fn decode_predicted(edit input: Reader, edit samples: [i32]) {
  order = input.unsigned(5)
  if order > history { fail Damaged {} }
  var shift = 0, weights = List<Int>(), parameter = 0
  if order > 0 {
    shift = input.unsigned(5)
    weight_parameter = input.unsigned(5)
    for _ in 0..order {
      weights.push(signed(rice_code(edit input, weight_parameter)))
    }
  }

  for i in history..samples.size {
    if (i - history) % 128 == 0 { parameter += signed(rice_code(edit input, 0)) }
    if not 0 <= parameter <= 31 { fail Damaged {} }
    var sum = (i128(1) << shift) / 2
    for j, weight in weights { sum += i128(weight) * i128(samples[i - 1 - j]) }
    samples[i] = i32.wrap((sum >> shift) + signed(rice_code(edit input, parameter)))
  }
}

fn heard(input: Input, frame: Size) -> F64 {
  if not input.is_float { return F64(input.samples[frame]) }
  float = F32.from_bits(u32.wrap(input.samples[frame]))
  if float.is_finite() { 8_388_608.0 * F64(float) } else { 0.0 }
}

fn remainder_of(sum: F64) -> F64 {
  float = F32(sum / 8_388_608.0)
  sample = (8_388_608.0 * F64(float)).round_half_even().to_int_clamped(-(1 << 31), (1 << 31) - 1)
  F64(i32.wrap(Int(float.bits()) - Int(F32(F64(sample) / 8_388_608.0).bits())))
}

// What a stretch's ramps give at a frame of the block.
pub fn predicted(desk: Mixer, ramps: [Ramp], span: Span, frame: Int) -> i32 {
  if ramps.is_empty() or frame < 0 { return 0 }
  var sum = -0.0
  for ramp in ramps {
    scale = F64(10.pow(ramp.places))
    slope = F64(ramp.change) / scale / F64(span.end - span.start)
    gain = F64(ramp.start) / scale + slope * F64(frame - span.start)
    sum += gain * heard(desk.inputs[ramp.input], frame)
  }

  whole = match desk.rounding {
    :half_even => sum.round_half_even()
    :half_up => (sum + 0.5).floor()
    :half_away => (sum + 0.5.copysign(sum)).trunc()
    :down => sum.floor()
    :toward_zero => sum.trunc()
    :via_float => F64(F32(sum)).round_half_even()
    :remainder => remainder_of(if sum == 0.0 { 0.0 } else { sum })
    :signed_remainder => remainder_of(sum)
  }

  i32(whole.to_int_clamped(desk.rails.low, desk.rails.high))
}

pub fn decode_channel(bytes: [u8], frames: Size, inputs: [Input]) -> List<i32> fails Damaged {
  parsed = channel.parse(bytes, frames, inputs.size)
  desk = Mixer { inputs, rounding: parsed.rounding, rails: parsed.rails }
  var samples = List<i32>()
  for part in parsed.stretches {
    start = part.span.start
    var missed = List.filled(history + part.span.end - start, i32(0))
    for frame in max(start - history, 0)..start {
      missed[history + frame - start] =
        samples[frame] -% predicted(desk, part.ramps, part.span, frame)
    }

    decode_leftover(part.leftover, edit missed)
    for i, miss in missed[history..] {
      samples.push(miss +% predicted(desk, part.ramps, part.span, start + i))
    }
  }

  samples.map(sample => sample <<% parsed.unused_bits)
}
