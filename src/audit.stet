// Fitting only proposes ramps, from estimates. This decides which are kept, from real sizes.

import ./mixer { Mixer, Ramp, Span }
import ./stretch { Coded }

// Codes a stretch with those of the proposed ramps that pay for themselves.
pub fn encode(mixer: Mixer, samples: [i32], span: Span, take proposed: List<Ramp>) -> Coded {
  tested claim result == stretch.encode(mixer, samples, span, result.ramps)

  // Counting its ramps, the stretch would be larger without any one of the channels that it uses,
  // without any one of the tracks, and with no ramps at all.
  tested claim every ramp in result.ramps {
    result.bytes.size < size_with(mixer, samples, span, without_input(result.ramps, ramp))
  }

  tested claim every ramp in result.ramps {
    result.bytes.size < size_with(mixer, samples, span, without_track(mixer, result.ramps, ramp))
  }

  tested claim result.ramps.is_empty() or result.bytes.size < size_with(mixer, samples, span, [])

  // The audit never makes a stretch larger.
  tested claim result.bytes.size <= size_with(mixer, samples, span, old proposed)

  var coded = stretch.encode(mixer, samples, span, proposed)
  while as_good_with_fewer(mixer, samples, coded) is some(fewer) {
    coded = stretch.encode(mixer, samples, span, fewer)
  }

  coded
}

spec fn size_with(mixer: Mixer, samples: [i32], span: Span, ramps: [Ramp]) -> Int {
  stretch.encode(mixer, samples, span, ramps).bytes.size
}

fn without_input(ramps: [Ramp], like: Ramp) -> List<Ramp> {
  claim every ramp in ramps { result.has(ramp) == (ramp.input != like.input) }

  ramps.filter(ramp => ramp.input != like.input)
}

fn without_track(mixer: Mixer, ramps: [Ramp], like: Ramp) -> List<Ramp> {
  claim every ramp in ramps {
    result.has(ramp) == (mixer.inputs[ramp.input].track != mixer.inputs[like.input].track)
  }

  ramps.filter(ramp => mixer.inputs[ramp.input].track != mixer.inputs[like.input].track)
}

// Looks for ramps to leave out that don't make the stretch any larger. A try that's the same as an
// earlier one is skipped.
fn as_good_with_fewer(mixer: Mixer, samples: [i32], coded: Coded) -> List<Ramp>? {
  ramps = coded.ramps

  // The smallest cuts come first, so that a harmful ramp doesn't take good ones with it.
  var cuts = ramps.map(ramp => without_input(ramps, ramp))
  for ramp in ramps { cuts.push_unique(without_track(mixer, ramps, ramp)) }
  if not ramps.is_empty() { cuts.push_unique([]) }
  for fewer in take cuts {
    if not stretch.is_larger_with(mixer, samples, coded, fewer) { return fewer }
  }

  none
}
