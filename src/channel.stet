// Codes one channel of a block: a byte for its rounding, and then a series of stretches.

import cursor
import ./audit
import ./damage { Damaged }
import ./mixer { Input, Mixer, Rounding }
import ./search
import ./stretch { Stretch }

pub data Parsed { rounding: Rounding, stretches: List<Stretch> }

// `choices` are the sets of inputs to try, with the likeliest first.
pub fn encode(samples: [i32], inputs: [Input], choices: [List<Size>]) -> List<u8> {
  require samples.size > 0

  plan = search.best_plan(Mixer { inputs }, samples, choices)
  mixer = Mixer { inputs, rounding: plan.rounding }
  var out: List<u8> = [u8(Int(plan.rounding))]
  for proposal in plan.proposals {
    out.append(audit.encode(mixer, samples, proposal.span, proposal.ramps))
  }

  out
}

pub fn parse(bytes: [u8], frames: Size, input_count: Size) -> Parsed fails Damaged {
  var input = cursor.new(bytes)
  rounding = Rounding.all.get(input.u8() catch _ { fail Damaged {} }) else fail Damaged {}
  Parsed { rounding, stretches: stretch.parse(input.rest, frames, input_count) }
}

pub fn decode(bytes: [u8], frames: Size, inputs: [Input]) -> List<i32> fails Damaged {
  parsed = parse(bytes, frames, inputs.size)
  mixer = Mixer { inputs, rounding: parsed.rounding }
  var samples = List.filled(frames, i32(0))
  for stretch in parsed.stretches { stretch.restore(mixer, edit samples) }
  samples
}
