// Codes one channel of a block, as a series of stretches.

import ./audit
import ./damage { Damaged }
import ./fit
import ./mixer { Input, Mixer, Ramp, Span }
import ./moments { Signals, floats }
import ./segment
import ./stretch

// A stretch that fitting suggests.
data Proposal { span: Span, ramps: List<Ramp> }

// One way to code the whole channel, and its size before the audit.
data Plan { proposals: List<Proposal>, size: Int }

// `choices` are the sets of inputs to try, with the likeliest first.
pub fn encode(samples: [i32], inputs: [Input], choices: [List<Size>]) -> List<u8> {
  require samples.size > 0

  mixer = Mixer { inputs }
  whole = Span { start: 0, end: samples.size }
  alone = stretch.encode(mixer, samples, whole, [])
  var best = Plan { proposals: [], size: alone.size }
  for chosen in choices {
    if is_negligible(best.size, samples.size) { break }
    plan = Plan.of(mixer, samples, propose(signals_of(samples, inputs, chosen), chosen))
    if plan.size < best.size { best = plan }
  }

  if best.proposals.is_empty() { return alone }
  best.proposals.flat_map(proposal => audit.encode(mixer, samples, proposal.span, proposal.ramps))
}

// At an eighth of a bit for each sample, there's too little left to be worth another search.
fn is_negligible(size: Int, frames: Int) -> Bool { size * 64 <= frames }

fn signals_of(samples: [i32], inputs: [Input], chosen: [Size]) -> Signals {
  var rows = chosen.map(input => floats(inputs[input].samples))
  rows.push(floats(samples))
  Signals { rows }
}

fn propose(signals: Signals, chosen: [Size]) -> List<Proposal> {
  segment.stretches(signals)
    .map(moments => Proposal { span: moments.span, ramps: fit.ramps(moments, chosen) })
}

fn Plan.of(mixer: Mixer, samples: [i32], take proposals: List<Proposal>) -> Plan {
  size =
    proposals.sum(proposal => stretch.encode(mixer, samples, proposal.span, proposal.ramps).size)
  Plan { proposals, size }
}

pub fn decode(bytes: [u8], frames: Size, inputs: [Input]) -> List<i32> fails Damaged {
  var samples = List.filled(frames, i32(0))
  for stretch in stretch.parse(bytes, frames, inputs.size) {
    stretch.restore(Mixer { inputs }, edit samples)
  }

  samples
}
