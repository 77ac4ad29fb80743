// Fitting only proposes ramps, from estimates. This decides which are kept, from real sizes.

import ./mixer { Mixer, Ramp }
import ./stretch { Coded }

// Leaves a stretch with those of its ramps that pay for themselves.
pub fn trimmed(mixer: Mixer, samples: [i32], take proposed: Coded) -> Coded {
  proved require is_true(mixer, samples, proposed)
  claim result.span == old proposed.span and is_true(mixer, samples, result)
  claim pays(mixer, samples, result)

  // The audit never makes a stretch larger.
  claim result.bytes.size <= old proposed.bytes.size

  var coded = proposed
  while as_good_with_fewer(mixer, samples, coded) is some(fewer) {
    // Each cut leaves a true coding that's no larger, and the loop only ends when no cut does.
    invariant is_true(mixer, samples, coded), coded.bytes.size <= old proposed.bytes.size

    coded = stretch.encode(mixer, samples, coded.span, fewer)
  }

  coded
}

// The stretch is what its ramps make of these samples.
pub spec fn is_true(mixer: Mixer, samples: [i32], coded: Coded) -> Bool {
  stretch.encode(mixer, samples, coded.span, coded.ramps) returns _
    and coded == stretch.encode(mixer, samples, coded.span, coded.ramps)
    and coded.is_measured(mixer, samples)
}

// Counting its ramps, the stretch would be larger without any one of the channels that it uses,
// without any one of the tracks, and with no ramps at all.
pub spec fn pays(mixer: Mixer, samples: [i32], coded: Coded) -> Bool {
  every ramp in coded.ramps {
    is_smaller(mixer, samples, coded, coded.ramps.filter(other => other.input != ramp.input))
      and is_smaller(
        mixer,
        samples,
        coded,
        coded.ramps.filter(other => track_of(mixer, other) != track_of(mixer, ramp)),
      )
      and is_smaller(mixer, samples, coded, [])
  }
}

spec fn track_of(mixer: Mixer, ramp: Ramp) -> Int? { mixer.inputs.get(ramp.input)?.track }

spec fn is_smaller(mixer: Mixer, samples: [i32], coded: Coded, ramps: [Ramp]) -> Bool {
  if stretch.encode(mixer, samples, coded.span, ramps) returns other {
    coded.bytes.size < other.bytes.size
  }
}

fn without_input(ramps: [Ramp], like: Ramp) -> List<Ramp> {
  claim result == ramps.filter(other => other.input != like.input)

  ramps.filter(ramp => ramp.input != like.input)
}

fn without_track(mixer: Mixer, ramps: [Ramp], like: Ramp) -> List<Ramp> {
  claim result == ramps.filter(other => track_of(mixer, other) != track_of(mixer, like))

  ramps.filter(ramp => mixer.inputs[ramp.input].track != mixer.inputs[like.input].track)
}

// Looks for ramps to leave out that don't make the stretch any larger. A try that's the same as an
// earlier one is skipped.
fn as_good_with_fewer(mixer: Mixer, samples: [i32], coded: Coded) -> List<Ramp>? {
  proved require coded.is_measured(mixer, samples)
  claim if result is some(fewer) {
    if stretch.encode(mixer, samples, coded.span, fewer) returns other {
      other.bytes.size <= coded.bytes.size
    }
  }

  claim if result is none { pays(mixer, samples, coded) }

  ramps = coded.ramps

  // The smallest cuts come first, so that a harmful ramp doesn't take good ones with it.
  var cuts = ramps.map(ramp => without_input(ramps, ramp))
  for i, ramp in ramps {
    invariant every each in ramps[..i] {
      cuts.has(ramps.filter(other => track_of(mixer, other) != track_of(mixer, each)))
    }

    cuts.push_unique(without_track(mixer, ramps, ramp))
  }

  if not ramps.is_empty() { cuts.push_unique([]) }
  for i, fewer in cuts {
    invariant every tried in cuts[..i] { is_smaller(mixer, samples, coded, tried) }

    if not stretch.is_larger_with(mixer, samples, coded, fewer) { return fewer }
  }

  none
}
