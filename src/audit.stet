// Fitting only proposes ramps, from estimates. This decides which are kept, from real sizes.

import ./mixer { Mixer, Ramp, Span }
import ./stretch

// A stretch as it's stored, and the ramps that are in it.
pub data Audited { ramps: List<Ramp>, bytes: List<u8> }

// Codes a stretch with those of the proposed ramps that pay for themselves.
pub fn encode(mixer: Mixer, samples: [i32], span: Span, take proposed: List<Ramp>) -> Audited {
  claim result.bytes == stretch.encode(mixer, samples, span, result.ramps)

  // Counting its ramps, the stretch would be larger without any one of the channels that it uses,
  // without any one of the tracks, and with no ramps at all.
  claim every ramp in result.ramps {
    result.bytes.size < stretch.encode(mixer, samples, span, without_input(result.ramps, ramp)).size
  }

  claim every ramp in result.ramps {
    result.bytes.size
      < stretch.encode(mixer, samples, span, without_track(mixer, result.ramps, ramp)).size
  }

  claim result.ramps.is_empty() or result.bytes.size < stretch.encode(mixer, samples, span, []).size

  // The audit never makes a stretch larger.
  claim result.bytes.size <= stretch.encode(mixer, samples, span, old proposed).size

  var ramps = proposed
  loop {
    bytes = stretch.encode(mixer, samples, span, ramps)
    fewer = as_good_with_fewer(mixer, samples, span, ramps, bytes.size)
      else return Audited { ramps, bytes }
    ramps = fewer
  }
}

fn without_input(ramps: [Ramp], like: Ramp) -> List<Ramp> {
  claim every ramp in ramps { result.has(ramp) == (ramp.input != like.input) }

  ramps.filter(ramp => ramp.input != like.input)
}

fn without_track(mixer: Mixer, ramps: [Ramp], like: Ramp) -> List<Ramp> {
  claim every ramp in ramps {
    result.has(ramp) == (mixer.inputs[ramp.input].track != mixer.inputs[like.input].track)
  }

  ramps.filter(ramp => mixer.inputs[ramp.input].track != mixer.inputs[like.input].track)
}

// Looks for ramps to leave out that don't make the stretch any larger than `size`. Each try codes
// the whole stretch, so one that's plainly the same as another is skipped.
fn as_good_with_fewer(
  mixer: Mixer,
  samples: [i32],
  span: Span,
  ramps: [Ramp],
  size: Int,
) -> List<Ramp>? {
  claim if result is some(fewer) { stretch.encode(mixer, samples, span, fewer).size <= size }
  claim if result is none {
    every ramp in ramps {
      size < stretch.encode(mixer, samples, span, without_input(ramps, ramp)).size
        and size < stretch.encode(mixer, samples, span, without_track(mixer, ramps, ramp)).size
        and size < stretch.encode(mixer, samples, span, []).size
    }
  }

  // The smallest cuts come first, so that a harmful ramp doesn't take good ones with it.
  for at, ramp in ramps {
    invariant every tried in ramps[..at] {
      size < stretch.encode(mixer, samples, span, without_input(ramps, tried)).size
    }

    fewer = without_input(ramps, ramp)
    if stretch.encode(mixer, samples, span, fewer).size <= size { return fewer }
  }

  for at, ramp in ramps {
    invariant every tried in ramps[..at] {
      size < stretch.encode(mixer, samples, span, without_track(mixer, ramps, tried)).size
    }

    fewer = without_track(mixer, ramps, ramp)
    if fewer == without_input(ramps, ramp) { continue }
    if stretch.encode(mixer, samples, span, fewer).size <= size { return fewer }
  }

  if ramps.size > 1 and stretch.encode(mixer, samples, span, []).size <= size { return [] }
  none
}
