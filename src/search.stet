// Looks for the ramps that explain one channel of a block best. A probe says how to fit it, and
// another way is only tried where there's a sign that it would take fewer bytes.

import ./audit
import ./fit { Fit }
import ./floats
import ./leftover { count_nonzero, frame_size }
import ./mixer { Mixer, Ramp, Rounding, Span }
import ./moments { Signals }
import ./probe { Finding }
import ./rows { with_signals }
import ./segment
import ./stretch { Coded }
import ./whiten

// One way to code the whole channel.
pub data Plan { rounding: Rounding, stretches: List<Coded> }

// Every stretch is a coding of the samples, with the plan's rounding, whose ramps pay for
// themselves.
pub spec fn Plan.is_audited(self, mixer: Mixer, samples: [i32]) -> Bool {
  desk = Mixer { ..mixer, rounding: @rounding }
  every coded in @stretches {
    audit.is_true(desk, samples, coded) and audit.pays(desk, samples, coded)
  }
}

// A stretch that fitting suggests.
data Proposal { span: Span, ramps: List<Ramp> }

// `choices` are the sets of inputs to try. The likeliest is first, and the last has them all.
// The ramps are fitted to `target`, which is the samples, or the floats that they're remainders of.
pub fn best_plan(mixer: Mixer, samples: [i32], target: [i32], choices: [List<Size>]) -> Plan {
  require samples.size > 0, target.size == samples.size
  claim result.is_audited(mixer, samples)

  widest = choices.last() else return Plan.unfitted(mixer, samples)
  windows = probe.first_windows(mixer, samples.size, widest)
  first = probe.examine(mixer, target, choices, windows)
  var best = Plan.fitted(mixer, samples, target, first)
  if is_negligible(best.size(), samples.size) { return best }

  // An input may have come in only between the windows.
  if first.inputs.size < widest.size {
    var second = probe.examine(mixer, target, choices, best.costliest_windows())
    if not second.is_slight and second.inputs.any(input => not first.inputs.has(input)) {
      for input in first.inputs { second.inputs.push_unique(input) }
      second.inputs.sort()
      best.consider(Plan.fitted(mixer, samples, target, second))
    }
  }

  if best.rounding is :half_even and best.bits_per_sample() <= 2.0 {
    try_ties(mixer, samples, edit best)
  }

  if best.rounding is :signed_remainder { try_signs(mixer, samples, widest, edit best) }
  best
}

fn Plan.size(self) -> Int { @stretches.sum(coded => coded.bytes.size) }
fn Plan.frames(self) -> Size { @stretches[@stretches.size - 1].span.end }
fn Plan.bits_per_sample(self) -> F64 { F64(8 * @size()) / F64(@frames()) }

// Whether there's too little left to be worth another search.
pub fn is_negligible(bytes: Size, frames: Size) -> Bool { 64 * bytes < frames }

fn Plan.consider(edit self, take other: Plan) {
  if other.size() < @size() { self = other }
}

// A window in the costliest frame of each quarter.
fn Plan.costliest_windows(self) -> List<Span> {
  var costliest = [(0, 0); 4]
  for coded in @stretches {
    for i, size in coded.frame_sizes {
      start = coded.span.start + i * frame_size
      frames = min(frame_size, coded.span.end - start)
      edit most = costliest[4 * start / @frames()]
      most = max(most, (frame_size * size / max(frames, 256), start + frames / 2))
    }
  }

  costliest.filter(((cost, _)) => cost > 0).map(((_, frame)) => probe.window_at(frame, @frames()))
}

fn whole(samples: [i32]) -> Span { Span { start: 0, end: samples.size } }

fn Plan.unfitted(mixer: Mixer, samples: [i32]) -> Plan {
  claim result.is_audited(mixer, samples)

  Plan.of(mixer, samples, [Proposal { span: whole(samples), ramps: [] }])
}

fn Plan.fitted(unrounded: Mixer, samples: [i32], target: [i32], finding: Finding) -> Plan {
  claim result.is_audited(unrounded, samples)

  // Any noise leaves the remainders to chance.
  is_hopeless = finding.is_noisy and finding.rounding.is_of_remainders()
  if finding.inputs.is_empty() or is_hopeless { return Plan.unfitted(unrounded, samples) }
  mixer = Mixer { ..unrounded, rounding: finding.rounding }
  var plan = with_signals(mixer, target, finding.inputs, whole(samples), signals => {
    if not finding.is_noisy {
      return Plan.of(mixer, samples, proposals(signals, finding.inputs))
    }

    white = whiten.whitened(signals, segment.rough_fits(signals, finding.inputs.size)[0].missed)
    Plan.of(mixer, samples, proposals(whiten.signals_of(white), finding.inputs))
  })

  if finding.is_slight { plan.consider(Plan.unfitted(unrounded, samples)) }
  plan
}

fn proposals(signals: Signals, inputs: [Size]) -> List<Proposal> {
  var solver = Fit()
  segment.stretches(signals)
    .map(moments => Proposal { span: moments.span, ramps: solver.ramps(moments, inputs) })
}

fn Plan.of(mixer: Mixer, samples: [i32], take proposed: List<Proposal>) -> Plan {
  claim result.is_audited(mixer, samples)

  var stretches = List<Coded>()
  for proposal in take proposed {
    invariant every coded in stretches {
      audit.is_true(mixer, samples, coded) and audit.pays(mixer, samples, coded)
    }

    var coded = stretch.encode(mixer, samples, proposal.span, take proposal.ramps)
    for i in 0..coded.ramps.size {
      invariant audit.is_true(mixer, samples, coded)

      var ramps = copy coded.ramps
      ramps[i] = shortened(ramps[i])
      coded = with_guess(mixer, samples, coded, ramps)
    }

    // Some ties are only met once every gain is exact.
    short = coded.ramps.map(shortened)
    coded = with_guess(mixer, samples, coded, short)
    if as_typed(coded.ramps) is some(typed) { coded = with_guess(mixer, samples, coded, typed) }
    stretches.push(audit.trimmed(mixer, samples, coded))
  }

  Plan { rounding: mixer.rounding, stretches }
}

// Takes other ramps, unless they'd make the stretch larger.
fn with_guess(mixer: Mixer, samples: [i32], take coded: Coded, ramps: [Ramp]) -> Coded {
  proved require audit.is_true(mixer, samples, coded)
  claim audit.is_true(mixer, samples, result)

  if ramps == coded.ramps or stretch.is_larger_with(mixer, samples, coded, ramps) { return coded }
  stretch.encode(mixer, samples, coded.span, ramps)
}

// The roundings that differ only at a tie are told apart by their misses in one frame.
fn try_ties(mixer: Mixer, samples: [i32], edit best: Plan) {
  claim if (old best).is_audited(mixer, samples) { best.is_audited(mixer, samples) }

  costliest = best.stretches.max_by(coded => coded.bytes.size) else return
  var missed = List.filled(min(costliest.span.size(), frame_size), i32(0))
  start = costliest.span.start + (costliest.span.size() - missed.size) / 2
  mixer.player(costliest.ramps, costliest.span).subtract(samples, start, edit missed)
  var likeliest = mixer.rounding, to_beat = count_nonzero(missed) * 3 / 4
  ramps = as_typed(costliest.ramps) else costliest.ramps
  for rounding in [Rounding.half_up, :half_away] {
    Mixer { ..mixer, rounding }.player(ramps, costliest.span).subtract(samples, start, edit missed)
    misses = count_nonzero(missed)
    if misses < to_beat { (likeliest, to_beat) = (rounding, misses) }
  }

  if likeliest == mixer.rounding { return }
  same = best.stretches.map(coded => Proposal { span: coded.span, ramps: coded.ramps })
  best.consider(Plan.of(Mixer { ..mixer, rounding: likeliest }, samples, same))
}

// A stem that's muted or has died away may leave its signs in a mix's zeros, where a fit only sees
// silence. So this offers each input whose sign is the same wherever the mix has -0, at a gain of
// about 0.
fn try_signs(mixer: Mixer, remainders: [i32], inputs: [Size], edit best: Plan) {
  claim if (old best).is_audited(mixer, remainders) { best.is_audited(mixer, remainders) }

  proposed = best.stretches.map(coded => Proposal {
    span: coded.span,
    ramps: if coded.ramps.is_empty() {
      ramps_of_signs(mixer, remainders, inputs, coded.span)
    } else {
      coded.ramps
    },
  })

  best.consider(Plan.of(mixer, remainders, proposed))
}

fn ramps_of_signs(mixer: Mixer, remainders: [i32], inputs: [Size], span: Span) -> List<Ramp> {
  // The remainder of -0 is its own bits.
  zeros = List
    .filled_by(span.size(), i => span.start + i)
    .filter(frame => remainders[frame] == floats.negative_zero)
  if zeros.is_empty() { return [] }
  inputs.filter_map(input => {
    negatives = zeros.count(frame => mixer.inputs[input].samples[frame] < 0)
    if negatives == zeros.size { return Ramp { input, places: 0, start: 0, change: 0 } }
    if negatives == 0 { Ramp { input, places: 15, start: -1, change: 0 } } else { none }
  })
}

// Gains such as 0.5 and 0.7 make many sums end in exactly a half, and the slightest error in them
// would round those the wrong way. So if every gain is very near one of three places, try that.
fn as_typed(ramps: [Ramp]) -> List<Ramp>? {
  var typed = List<Ramp>()
  for ramp in ramps {
    short = try Ramp.near(ramp.input, ramp.first_gain(), ramp.gain_change(), 3)
    error = (short.first_gain() - ramp.first_gain()).abs()
      + (short.gain_change() - ramp.gain_change()).abs()
    if error > 0.0002 { return none }
    if short.start != 0 or short.change != 0 { typed.push(short) }
  }

  typed
}

// Sums may tie even if only some of the gains are short, as where the other stems are silent. A
// gain is taken to be short if leaving out its last two places, which are unsure, uncovers two
// zeros.
fn shortened(ramp: Ramp) -> Ramp {
  if ramp.places < 4 { return ramp }
  short = Ramp.near(ramp.input, ramp.first_gain(), ramp.gain_change(), ramp.places - 2) else ramp
  if short.places <= ramp.places - 4 { short } else { ramp }
}
