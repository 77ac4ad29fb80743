// Looks for the ramps that explain one channel of a block best. It tries a few accounts of how the
// channel was made, and compares the bytes that each would take.

import masks
import ./fit { Fit }
import ./mixer { Mixer, Rails, Ramp, Rounding, Span }
import ./moments { Row, Signals }
import ./segment
import ./stretch
import ./whiten { Stored }

// A stretch that fitting suggests.
pub data Proposal { span: Span, ramps: List<Ramp> }

// One way to code the whole channel. `chosen` has the inputs that were fitted, and `size` is in
// bytes, before the audit.
pub data Plan { chosen: List<Size>, rounding: Rounding, proposals: List<Proposal>, size: Int }

// `choices` are the sets of inputs to try, with the likeliest first.
pub fn best_plan(mixer: Mixer, samples: [i32], choices: [List<Size>]) -> Plan {
  whole = Proposal { span: Span { start: 0, end: samples.size }, ramps: [] }
  var best = Plan.of(mixer, samples, [], [whole])
  for chosen in choices {
    if best.is_negligible() { return best }
    best.consider(
      with_signals(mixer, samples, chosen, signals => Plan.fitted(mixer, samples, chosen, signals))
    )
  }

  widest = choices.last() else return best
  if best.bits_per_sample() > 2.0 {
    try_whitening(mixer, samples, widest, edit best)
  } else if not best.chosen.is_empty() {
    try_roundings(mixer, samples, edit best)
  }

  best
}

// For a channel with much in it that the inputs can't explain. A better fit gives a truer leftover
// to whiten by, so a second try may gain more.
fn try_whitening(mixer: Mixer, samples: [i32], chosen: [Size], edit best: Plan) {
  for _ in 0..2 {
    var missed = List.filled(samples.size, i32(0))
    for proposal in best.proposals {
      span = proposal.span
      mixer.player(proposal.ramps, span)
        .subtract(samples, span.start, edit missed[span.start..span.end])
    }

    before = best.size
    rows = with_signals(mixer, samples, chosen, signals => whiten.whitened(signals, missed))
    best.consider(Plan.fitted(mixer, samples, chosen, whiten.signals_of(rows)))
    if best.size > before - before / 100 { break }
  }
}

// The wrong rounding misses by one step at most, so it only matters where little else is missed.
fn try_roundings(mixer: Mixer, samples: [i32], edit best: Plan) {
  nearest = copy best
  for rounding in Rounding.all {
    if best.is_negligible() { break }
    other = Mixer { ..mixer, rounding }
    match rounding {
      :half_even => {}
      :half_up | :half_away =>
        best.consider(Plan.of(other, samples, nearest.chosen, nearest.proposals))
      :down | :toward_zero => {
        best.consider(
          with_signals(
            other,
            samples,
            nearest.chosen,
            signals => Plan.fitted(other, samples, nearest.chosen, signals),
          )
        )
      }
    }
  }
}

fn Plan.consider(edit self, take other: Plan) {
  if other.size < @size { self = other }
}

fn Plan.bits_per_sample(self) -> F64 {
  F64(8 * @size) / F64(@proposals[@proposals.size - 1].span.end)
}

// Whether there's too little left to be worth another search.
fn Plan.is_negligible(self) -> Bool { @bits_per_sample() < 0.125 }

fn Plan.fitted(mixer: Mixer, samples: [i32], chosen: [Size], signals: Signals) -> Plan {
  var solver = Fit()
  proposals = segment.stretches(signals)
    .map(moments => Proposal { span: moments.span, ramps: solver.ramps(moments, chosen) })

  Plan.of(mixer, samples, chosen, proposals)
}

// Passes `use` the rows to fit. They're only copied if they have to be changed.
fn with_signals<T: Owned>(
  mixer: Mixer,
  samples: [i32],
  chosen: [Size],
  use: fn(Signals) -> T,
) -> T {
  var rows = chosen.map(input => Row { samples: mixer.inputs[input].samples })
  rows.push(Row { samples })
  clipped = clipped_frames(samples, mixer.rails)
  is_offset = mixer.rounding is :down | :toward_zero and has_room_to_double(mixer.rails)
  if clipped.is_empty() and not is_offset { return use(Signals { rows }) }

  var changed = rows.map(row => Stored { samples: row.samples })
  if is_offset {
    changed[chosen.size] = likeliest_sums(samples, mixer.rounding)
  }

  for edit row in changed {
    for at in clipped { row.samples[at] = 0 }
  }

  use(whiten.signals_of(changed))
}

// A clipped sample says little about the gains, so it's left out of the fit. A peak that's reached
// only once wasn't clipped, and nor was a square wave or near silence, which mostly sit at theirs.
simd fn clipped_frames(samples: [i32], rails: Rails) -> List<Size> {
  var frames = List<Size>()
  if Int(rails.high) - Int(rails.low) <= 64 { return frames }
  whole = samples.size - samples.size % 64
  for start in 0..whole by 64 {
    part = samples[start..start + 64]
    var found = masks.bitmask_x64(k => (part[k] == rails.low) | (part[k] == rails.high))
    while found != 0 {
      frames.push(start + masks.first_set_bit(found))
      found = masks.clear_first_set_bit(found)
    }
  }

  for at in whole..samples.size {
    if samples[at] == rails.low or samples[at] == rails.high { frames.push(at) }
  }

  if 2 < frames.size < samples.size / 2 { frames } else { [] }
}

fn has_room_to_double(rails: Rails) -> Bool { -(1 << 30) < rails.low and rails.high < 1 << 30 }

// The middle of the range of sums that round down, or toward zero, to each sample. A 0 is most
// likely silence.
fn likeliest_sums(samples: [i32], rounding: Rounding) -> Stored {
  below_zero: i32 = if rounding is :down { 1 } else { -1 }
  Stored {
    samples: samples.map(
      sample => 2 * sample + if sample < 0 { below_zero } else { min(sample, 1) }
    ),
    scale: 0.5,
  }
}

fn Plan.of(mixer: Mixer, samples: [i32], chosen: [Size], proposals: [Proposal]) -> Plan {
  var plan = Plan { chosen, rounding: mixer.rounding, proposals, size: 0 }
  for edit proposal in plan.proposals {
    var size = stretch.encode(mixer, samples, proposal.span, proposal.ramps).bytes.size
    if as_typed(proposal.ramps) is some(typed) and typed != proposal.ramps {
      typed_size = stretch.encode(mixer, samples, proposal.span, typed).bytes.size
      if typed_size <= size { (proposal.ramps, size) = (typed, typed_size) }
    }

    plan.size += size
  }

  plan
}

// Gains such as 0.5 and 0.7 make many sums end in exactly a half, and the slightest error in them
// would round those the wrong way. So if every gain is very near one of three places, try that.
fn as_typed(ramps: [Ramp]) -> List<Ramp>? {
  var typed = List<Ramp>()
  for ramp in ramps {
    short = try Ramp.near(ramp.input, ramp.first_gain(), ramp.gain_change(), 3)
    error = (short.first_gain() - ramp.first_gain()).abs()
      + (short.gain_change() - ramp.gain_change()).abs()
    if error > 0.0002 { return none }
    if short.start != 0 or short.change != 0 { typed.push(short) }
  }

  typed
}
