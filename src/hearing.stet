// Says which of some links are heard in a short part of a mix, and what they leave unexplained.

import ./archive { Link }
import ./fit { Fit, Line }
import ./floats
import ./mixer { Span, is_silent }
import ./moments { Moments, Row, Signals }
import ./planes { Planes }
import ./probe { calm_variance }
import ./segment
import ./sound { Sound }
import ./whiten

// Each gain is taken to be one straight ramp for this many frames.
pub const step_frames = 1024
const part_frames = 128

// An equalizer smears a track over about this many frames, so a delay that's so near another helps
// a little though nobody used it. A real one helps a lot.
const near_frames = 64

pub fn are_near(a: Link, b: Link) -> Bool {
  a.track == b.track and (a.delay - b.delay).abs() <= near_frames
}

// The links that are heard in some frames. It's calm if they leave no more than rounding and dither
// would, and sure if they do so in most of it.
pub data Step { span: Span, links: List<Link>, is_calm: Bool, is_sure: Bool }

// `paused` has the links that had only silence to offer. `missed` is silent in the calm steps.
pub data Hearing { steps: List<Step>, paused: List<Link>, missed: Planes }

pub fn Hearing.is_calm(self) -> Bool { @steps.all(step => step.is_calm) }

pub fn Hearing.links(self) -> List<Link> {
  var links = List<Link>()
  for step in @steps {
    for link in step.links { links.push_unique(link) }
  }

  links
}

// It's summed over the channels.
fn variance_of(channels: Planes) -> F64 {
  channels.sum(samples => samples.sum(sample => F64(sample) * F64(sample)) / F64(samples.size))
}

// One channel, and the place of its link. The mix's own come after all the links'.
data Channel { link: Size, samples: List<i32>, is_float: Bool }

// Some frames of a mix, after the channels that its links hear then. Floats are heard in full.
pub type Excerpt { span: Span, links: List<Link>, channels: List<Channel>, inputs: Size }

pub fn Excerpt.new(sounds: [Sound], mix: Size, span: Span, offered: [Link]) -> Excerpt {
  links = offered.filter(link => sound.reaches(sounds, link, span.start, span.end))
  all = links + [Link { track: mix, delay: 0 }]
  var channels = List<Channel>()
  for link, source in take sound.sources(sounds, all, span.start, span.size(), true) {
    for samples in take source.channels {
      if link == links.size or not is_silent(samples) {
        channels.push(Channel { link, samples, is_float: source.is_float })
      }
    }
  }

  inputs = channels.size - sounds[mix].layout.format.channels
  Excerpt { span, links, channels, inputs }
}

// Some of the excerpt's frames, which count from its start.
fn Excerpt.signals(self, span: Span) -> Signals {
  Signals {
    rows: @channels.map(each => Row {
      samples: each.samples[span.start..span.end],
      is_float: each.is_float,
    }),
  }
}

// What a fit of one of the mix's channels comes to.
data Fitted { moments: Moments, lines: List<Line>, is_exact: Bool, is_calm: Bool }

fn Excerpt.fitted(self, signals: Signals) -> List<Fitted> {
  all = Moments.of(signals, Span { start: 0, end: signals.frames() })
  var solver = Fit()
  List.filled_by(@channels.size - @inputs, channel => {
    moments = all.with_target(@inputs, @inputs + channel)
    expected = solver.estimate_of(moments)
    solver.match_estimate(moments, expected)
    solver.make_lean(moments)
    is_calm = fit.noise(solver.estimate, moments) < calm_variance
    Fitted {
      moments,
      lines: solver.lines(),
      is_exact: fit.is_exact(solver.estimate, moments),
      is_calm,
    }
  })
}

// The places of the links that some fits use, in order.
fn Excerpt.used_by(self, fits: [Fitted]) -> List<Size> {
  var used = Set<Size>()
  for each in fits {
    for line in each.lines { used.add(@channels[line.row].link) }
  }

  used.keys().sorted()
}

// Where two links would do as well, the earlier is the one that's heard.
pub fn Excerpt.hearing(self) -> Hearing {
  var steps = List<Step>(), missed = planes.silent(@channels.size - @inputs, @span.size())
  for span in (Span { start: 0, end: @span.size() }).parts(step_frames) {
    fits = @fitted(@signals(span))
    is_calm = fits.all(each => each.is_calm)
    (used, is_sure) = if is_calm {
      (@heard_in_calm(span, fits), true)
    } else {
      @heard_in_rough(span, edit missed)
    }

    steps.push(Step {
      span: Span { start: @span.start + span.start, end: @span.start + span.end },
      links: used.map(link => @links[link]),
      is_calm,
      is_sure,
    })
  }

  sounding = @channels[..@inputs].map(each => @links[each.link])
  Hearing { steps, paused: @links.filter(link => not sounding.has(link)), missed }
}

// Returns the places of the links that are heard in a calm step. What little is left may still be
// easy to predict, as a limiter's is, and a link gets no credit for that.
fn Excerpt.heard_in_calm(self, span: Span, fits: [Fitted]) -> List<Size> {
  if fits.all(each => each.is_exact) { return @without_doubtful(fits) }
  signals = @signals(span)
  @without_doubtful(@refitted(signals, @missed(signals, fits)))
}

// Returns the places of the links that are heard in a step that isn't calm, and whether that's
// sure. It stores what they miss.
fn Excerpt.heard_in_rough(self, span: Span, edit missed: Planes) -> (List<Size>, Bool) {
  (fits, rest) = @carefully_fitted(@signals(span))
  for channel, samples in rest { missed[channel][span.start..span.end].copy_from(samples) }

  // A cut or a fader's corner only spoils a little of its step, and the rest is clearer alone. But
  // so few frames can't tell a track's second delay from a chance likeness.
  var used = Set<Size>(), calm_frames = 0
  for part in span.parts(part_frames) {
    part_fits = @fitted(@signals(part))
    if not part_fits.all(each => each.is_calm) { continue }
    heard = @used_by(part_fits)
    single =
      heard.filter(link => heard.count(other => @links[other].track == @links[link].track) == 1)
    for link in single { used.add(link) }
    if single.size < heard.size { continue }
    calm_frames += part.size()
    for edit samples in missed { samples[part.start..part.end].fill(0) }
  }

  if 2 * calm_frames > span.size() {
    (used.keys().sorted(), true)
  } else {
    (@without_doubtful(fits), false)
  }
}

// Each pass takes out louder sources, and so lets the next hear quieter ones.
const most_passes = 4

// Any sound with the same notes or the same bass can explain much of what's left, but only a real
// source explains what can't be predicted. So this starts with no links, and fits only that. It
// returns the fits, which are of whitened signals, and what they miss of the real ones.
fn Excerpt.carefully_fitted(self, signals: Signals) -> (List<Fitted>, Planes) {
  var fits = List<Fitted>(), missed = @missed(signals, [])
  for _ in 0..most_passes {
    fits = @refitted(signals, missed)
    before = variance_of(missed)
    missed = @missed(signals, fits)
    if variance_of(missed) > 0.7 * before { break }
  }

  (fits, missed)
}

// What the fits miss of each channel. With no fits, that's all of it.
fn Excerpt.missed(self, signals: Signals, fits: [Fitted]) -> Planes {
  List.filled_by(@channels.size - @inputs, i => {
    segment.missed_by(signals, @inputs + i, if fits.is_empty() { [] } else { fits[i].lines[..] })
  })
}

// Fits the signals through the filter that makes an earlier leftover white.
fn Excerpt.refitted(self, signals: Signals, missed: Planes) -> List<Fitted> {
  @fitted(whiten.signals_of(whiten.whitened(signals, summed(missed))))
}

// One signal that has every channel's notes. Unequal weights keep the channels from canceling.
pub fn summed(channels: [List<i32>]) -> List<i32> {
  List.filled_by(channels[0].size, frame => {
    var sum = 0.0
    for channel, samples in channels { sum += F64(samples[frame]) * 4.0 / F64(4 + channel) }
    i32(sum.to_int_clamped(i32.min_value(), i32.max_value()))
  })
}

// A limiter's sudden moves let any link explain a little. So some channel's leftover has to be this
// many times as strong without a link, and more so if another delay of its track matters more.
const least_loss = 1.05
const least_second_loss = 2.0

// A rumble has so few waves that any of its delays explains a little more of it. So if a track has
// more than this many, and they still leave something, none of them is believed.
const most_rough_delays = 4

// Drops the links that matter too little, one at a time, since another may then matter more.
fn Excerpt.without_doubtful(self, fits: [Fitted]) -> List<Size> {
  var used = @used_by(fits)
  is_calm = fits.all(each => each.is_calm)
  tracks = used.map(link => @links[link].track)
  used.retain(
    link => tracks.count(track => track == @links[link].track) <= most_rough_delays or is_calm
  )
  loop {
    with_all = @variances(fits, used)
    var losses = Map<Size, F64>()
    for link in used {
      for channel, variance in @variances(fits, used.filter(other => other != link)) {
        losses[link] = max(losses.get(link) else 0.0, variance / with_all[channel])
      }
    }

    doubtful = used.filter(link => {
      greater = used.filter(
        other => @links[other].track == @links[link].track and losses[other] > losses[link]
      )
      is_smear = not is_calm and greater.any(other => are_near(@links[other], @links[link]))
      is_smear or losses[link] < if greater.is_empty() { least_loss } else { least_second_loss }
    })

    least = doubtful.min_by(link => losses[link]) else return used
    used.retain(link => link != least)
  }
}

// What's left of each channel, if it's fitted with just some of the links.
fn Excerpt.variances(self, fits: [Fitted], links: [Size]) -> List<F64> {
  var solver = Fit()
  fits.map(each => solver.solve_among(each.moments, row => links.has(@channels[row].link)).variance)
}

// How far from 0 a link's sound gets.
pub fn Excerpt.peak(self, link: Link) -> F64 {
  var peak = 0.0
  for channel in @channels[..@inputs] {
    if @links[channel.link] != link { continue }
    for sample in channel.samples {
      peak = max(peak, floats.value(sample, channel.is_float).abs())
    }
  }

  peak
}

// What one ramp for each input leaves of the whole excerpt, summed over the channels.
pub fn Excerpt.variance(self) -> F64 {
  span = Span { start: 0, end: @span.size() }
  all = Moments.of(@signals(span), span)
  var solver = Fit(), variance = 0.0
  for target in @inputs..@channels.size {
    variance += solver.solve_fully(all.with_target(@inputs, target)).variance
  }

  variance
}

// The likeliest of some frames, which are in order, for a piece to end or begin at. That's where
// the two sides take the fewest bits, if the side that's outside the piece has only the links
// `beyond`.
pub fn Excerpt.best_cut(self, cuts: [Int], is_end: Bool, beyond: [Link]) -> Int? {
  signals = @signals(Span { start: 0, end: @span.size() })
  bounds = [0] + cuts.map(cut => cut - @span.start) + [@span.size()]
  parts = List.filled_by(cuts.size + 1, i => Moments.of(signals, Span {
    start: bounds[i],
    end: bounds[i + 1],
  }))

  var bits = List<F64>(), before = copy parts[0], after = copy parts[cuts.size]
  for i in 0..cuts.size {
    bits.push(@bits(before, if is_end { @links[..] } else { beyond }))
    before = before.joined(parts[i + 1])
  }

  for i in reverse 0..cuts.size {
    bits[i] += @bits(after, if is_end { beyond } else { @links[..] })
    after = parts[i].joined(after)
  }

  cuts[try bits.find_min_by(each => each)]
}

fn Excerpt.bits(self, all: Moments, allowed: [Link]) -> F64 {
  var solver = Fit(), bits = 0.0
  for target in @inputs..@channels.size {
    moments = all.with_target(@inputs, target)
    bits += solver.solve_among(moments, row => allowed.has(@links[@channels[row].link])).bits
  }

  bits
}
