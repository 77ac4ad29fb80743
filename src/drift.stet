// Estimates how many frames each delay is off by.
//
// A rumble or a held chord changes little from one frame to the next, so its correlation has a
// broad peak, whose top may be some frames from the truth. What a fit then misses is about that
// number of frames times the stem's slope, so comparing the two gives the number.

import ./block { Source }
import ./fit { Fit }
import ./mixer { Span }
import ./moments { Moments, Row, Signals }

// Sums of a source's slope times what's missed, and times itself, in units of what's missed.
pub data Drift { product: F64 = 0.0, energy: F64 = 0.0 }

pub fn Drift.plus(self, other: Drift) -> Drift {
  Drift { product: @product + other.product, energy: @energy + other.energy }
}

// A drift has to be this many standard deviations from 0.
const least_evidence = 5.0

// Only a stem that's below hearing could be told to move further than this.
const most_frames = 1024

// How many standard deviations it is from 0.
pub fn Drift.evidence(self) -> F64 {
  if @energy > 0.0 { @product.abs() / @energy.sqrt() } else { 0.0 }
}

// Which way the delay is off, as 1 or -1, or 0 if that's unclear.
pub fn Drift.direction(self) -> Int {
  if not @evidence() > least_evidence { 0 } else if @product < 0.0 { 1 } else { -1 }
}

// The frames to add to the delay. The ramps hide some of a deep rumble's drift, so this falls
// short.
pub fn Drift.frames(self) -> Int {
  if @direction() == 0 { return 0 }
  (-@product / @energy).round().to_int_clamped(-most_frames, most_frames)
}

// Each source's drift, and roughly the bits that the sources leave unexplained.
pub data Reading { drifts: List<Drift>, bits: F64 = 0.0 }

// Each gain is one ramp for the whole piece, since shorter ones could follow a rumble's own waves.
pub fn measure(channels: [List<i32>], sources: [Source]) -> Reading {
  var inputs = List<Row>(), owners = List<Size>()
  for number, source in sources {
    for samples in source.channels {
      inputs.push(Row { samples })
      owners.push(number)
    }
  }

  span = Span { start: 0, end: channels[0].size }
  all = Moments.of(Signals { rows: copy inputs + channels.map(samples => Row { samples }) }, span)
  var reading = Reading { drifts: List.filled(sources.size, Drift {}) }, solver = Fit()
  for channel, target in channels {
    estimate = solver.solve(all.with_target(inputs.size, inputs.size + channel))
    reading.bits += estimate.bits
    var missed = target.map(sample => F64(sample)), heard = Map<Size, List<F64>>()
    for line in solver.lines() {
      edit played = heard.get_or_insert_by(owners[line.row], () => List.filled(span.size(), 0.0))
      for t, sample in inputs[line.row].samples {
        value = (line.level + line.slope * (F64(t) - span.middle())) * F64(sample)
        played[t] += value
        missed[t] -= value
      }
    }

    for number, played in heard {
      reading.drifts[number] =
        reading.drifts[number].plus(drift_of(played, missed, estimate.variance))
    }
  }

  reading
}

fn drift_of(played: [F64], missed: [F64], variance: F64) -> Drift {
  var product = 0.0, energy = 0.0
  for t in 1..played.size - 1 {
    slope = 0.5 * (played[t + 1] - played[t - 1])
    product += slope * missed[t]
    energy += slope * slope
  }

  Drift { product: product / variance, energy: energy / variance }
}
