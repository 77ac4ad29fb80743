// Codes one channel of a block, as a header and then a series of stretches.
//
// The header is a byte for the rounding, a byte for the number of unused low bits, and the two
// rails as varints. The unused bits are shifted out before anything else, so that 16-bit sound in a
// 24-bit file costs no more than it would in a 16-bit one.

import cursor
import leb128
import ./audit
import ./damage { Damaged }
import ./mixer { Input, Mixer, Rails, Rounding }
import ./search
import ./stretch { Stretch }

pub type UnusedBits = Int where 0 <= it <= 31

pub data Parsed {
  rounding: Rounding,
  unused_bits: UnusedBits,
  rails: Rails,
  stretches: List<Stretch>,
}

// `choices` are the sets of inputs to try, with the likeliest first.
pub fn encode(original: [i32], inputs: [Input], choices: [List<Size>]) -> List<u8> {
  require original.size > 0

  unused_bits = unused_bits_of(original)
  samples = original.map(sample => sample >> unused_bits)
  rails = rails_of(samples)
  plan = search.best_plan(Mixer { inputs, rails }, samples, choices)
  mixer = Mixer { inputs, rounding: plan.rounding, rails }

  var out: List<u8> = [u8(Int(plan.rounding)), u8(unused_bits)]
  leb128.put_zigzag(edit out, rails.low)
  leb128.put_zigzag(edit out, rails.high)
  for proposal in plan.proposals {
    out.append(audit.encode(mixer, samples, proposal.span, proposal.ramps).bytes)
  }

  out
}

simd fn unused_bits_of(samples: [i32]) -> UnusedBits {
  var used = u32(0)
  for sample in samples { used |= u32.wrap(sample) }
  if used == 0 { 0 } else { used.trailing_zeros() }
}

simd fn rails_of(samples: [i32]) -> Rails {
  require samples.size > 0

  var low = samples[0], high = samples[0]
  for sample in samples { (low, high) = (min(low, sample), max(high, sample)) }
  Rails { low, high }
}

pub fn parse(bytes: [u8], frames: Size, input_count: Size) -> Parsed fails Damaged {
  var input = cursor.new(bytes)
  {
    rounding = Rounding.all.get(input.u8()) else fail Damaged {}
    unused_bits = UnusedBits.of(input.u8()) else fail Damaged {}
    low = i32.of(input.zigzag_varint()) else fail Damaged {}
    high = i32.of(input.zigzag_varint()) else fail Damaged {}
    if low > high { fail Damaged {} }
    stretches = stretch.parse(input.rest, frames, input_count)
    Parsed { rounding, unused_bits, rails: Rails { low, high }, stretches }
  } catch cursor.Error(_) {
    fail Damaged {}
  }
}

pub fn decode(bytes: [u8], frames: Size, inputs: [Input]) -> List<i32> fails Damaged {
  parsed = parse(bytes, frames, inputs.size)
  mixer = Mixer { inputs, rounding: parsed.rounding, rails: parsed.rails }
  var samples = List.filled(frames, i32(0))
  for stretch in parsed.stretches { stretch.restore(mixer, edit samples) }
  if parsed.unused_bits > 0 {
    for edit sample in samples { sample = sample <<% parsed.unused_bits }
  }

  samples
}
