// Fitting only proposes ramps, from estimates. This decides which are kept, from real sizes.

import ./mixer { Mixer, Ramp, Span }
import ./stretch

// The bytes that a stretch takes with these ramps, counting the ramps themselves.
fn size_with(mixer: Mixer, samples: [i32], span: Span, ramps: [Ramp]) -> Int {
  stretch.encode(mixer, samples, span, ramps).size
}

fn without_input(ramps: [Ramp], input: Int) -> List<Ramp> {
  ramps.filter(ramp => ramp.input != input)
}

fn without_track(mixer: Mixer, ramps: [Ramp], track: Int) -> List<Ramp> {
  ramps.filter(ramp => mixer.inputs[ramp.input].track != track)
}

// Codes a stretch with those of the proposed ramps that pay for themselves.
pub fn encode(mixer: Mixer, samples: [i32], span: Span, take proposed: List<Ramp>) -> List<u8> {
  claim any ramps: List<Ramp> {
    result == stretch.encode(mixer, samples, span, ramps) and all_pay(mixer, samples, span, ramps)
  }

  var ramps = proposed
  loop {
    coded = stretch.encode(mixer, samples, span, ramps)
    ramps = as_good_with_fewer(mixer, samples, span, ramps, coded.size) else return coded
  }
}

// The stretch would be larger without any one channel that it uses, without any one track that it
// uses, and with no ramps at all.
spec fn all_pay(mixer: Mixer, samples: [i32], span: Span, ramps: [Ramp]) -> Bool {
  size = size_with(mixer, samples, span, ramps)
  every ramp in ramps {
    size < size_with(mixer, samples, span, without_input(ramps, ramp.input))
      and size < size_with(
        mixer,
        samples,
        span,
        without_track(mixer, ramps, mixer.inputs[ramp.input].track),
      )
      and size < size_with(mixer, samples, span, [])
  }
}

// Looks for ramps to leave out that don't make the stretch any larger than `size`.
fn as_good_with_fewer(
  mixer: Mixer,
  samples: [i32],
  span: Span,
  ramps: [Ramp],
  size: Int,
) -> List<Ramp>? {
  for fewer in alternatives(mixer, ramps) {
    if size_with(mixer, samples, span, fewer) <= size { return fewer }
  }

  none
}

// Each choice costs a whole coding of the stretch, so none is listed twice.
fn alternatives(mixer: Mixer, ramps: [Ramp]) -> List<List<Ramp>> {
  var choices = List<List<Ramp>>()
  for ramp in ramps {
    choices.push_unique(without_input(ramps, ramp.input))
    choices.push_unique(without_track(mixer, ramps, mixer.inputs[ramp.input].track))
    choices.push_unique([])
  }

  choices
}
