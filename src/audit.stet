// Fitting only proposes ramps, from estimates. This decides which are kept, from real sizes.

import ./mixer { Mixer, Ramp }
import ./stretch { Coded }

// Leaves a stretch with those of its ramps that pay for themselves.
pub fn trimmed(mixer: Mixer, samples: [i32], take proposed: Coded) -> Coded {
  // The bytes that it leaves are those of the ramps that it leaves.
  claim if is_true(mixer, samples, old proposed) { is_true(mixer, samples, result) }

  // The audit never makes a stretch larger.
  tested claim if is_true(mixer, samples, old proposed) {
    result.bytes.size <= old proposed.bytes.size
  }

  // Counting its ramps, the stretch would be larger without any one of the channels that it uses,
  // without any one of the tracks, and with no ramps at all.
  tested claim if is_true(mixer, samples, old proposed) {
    every ramp in result.ramps {
      is_smaller(mixer, samples, result, without_input(result.ramps, ramp))
        and is_smaller(mixer, samples, result, without_track(mixer, result.ramps, ramp))
        and is_smaller(mixer, samples, result, [])
    }
  }

  var coded = proposed
  while as_good_with_fewer(mixer, samples, coded) is some(fewer) {
    coded = stretch.encode(mixer, samples, coded.span, fewer)
  }

  coded
}

spec fn is_true(mixer: Mixer, samples: [i32], coded: Coded) -> Bool {
  coded == stretch.encode(mixer, samples, coded.span, coded.ramps)
}

spec fn is_smaller(mixer: Mixer, samples: [i32], coded: Coded, other: [Ramp]) -> Bool {
  coded.bytes.size < stretch.encode(mixer, samples, coded.span, other).bytes.size
}

fn without_input(ramps: [Ramp], like: Ramp) -> List<Ramp> {
  claim every ramp in ramps { result.has(ramp) == (ramp.input != like.input) }

  ramps.filter(ramp => ramp.input != like.input)
}

fn without_track(mixer: Mixer, ramps: [Ramp], like: Ramp) -> List<Ramp> {
  claim every ramp in ramps {
    result.has(ramp) == (mixer.inputs[ramp.input].track != mixer.inputs[like.input].track)
  }

  ramps.filter(ramp => mixer.inputs[ramp.input].track != mixer.inputs[like.input].track)
}

// Looks for ramps to leave out that don't make the stretch any larger. A try that's the same as an
// earlier one is skipped.
fn as_good_with_fewer(mixer: Mixer, samples: [i32], coded: Coded) -> List<Ramp>? {
  ramps = coded.ramps

  // The smallest cuts come first, so that a harmful ramp doesn't take good ones with it.
  var cuts = ramps.map(ramp => without_input(ramps, ramp))
  for ramp in ramps { cuts.push_unique(without_track(mixer, ramps, ramp)) }
  if not ramps.is_empty() { cuts.push_unique([]) }
  for fewer in take cuts {
    if not stretch.is_larger_with(mixer, samples, coded, fewer) { return fewer }
  }

  none
}
