// Says which of some links are heard in a short part of a mix, and what they leave unexplained.

import ./archive { Link }
import ./fit { Fit, Line }
import ./mixer { Span, is_silent }
import ./moments { Moments, Row, Signals }
import ./planes { Planes }
import ./probe { calm_variance }
import ./segment
import ./sound { Sound }
import ./whiten

// Each gain is taken to be one straight ramp for this many frames.
pub const step_frames = 1024

// An equalizer smears a track over about this many frames, so a delay that's so near another helps
// a little though nobody used it. A real one helps a lot.
const near_frames = 64

pub fn are_near(a: Link, b: Link) -> Bool {
  a.track == b.track and (a.delay - b.delay).abs() <= near_frames
}

// The links that are heard in some frames. It's calm if they leave no more than rounding and dither
// would.
pub data Step { span: Span, links: List<Link>, is_calm: Bool }

// `paused` has the links that had only silence to offer. `missed` is silent in the steps that are
// explained exactly.
pub data Hearing { steps: List<Step>, paused: List<Link>, missed: Planes }

pub fn Hearing.is_calm(self) -> Bool { @steps.all(step => step.is_calm) }

pub fn links_in(steps: [Step]) -> List<Link> {
  var links = List<Link>()
  for step in steps {
    for link in step.links { links.push_unique(link) }
  }

  links
}

// One channel, and the place of its link. The mix's own come after all the links'.
data Channel { link: Size, samples: List<i32>, is_float: Bool }

// Some frames of a mix, after the channels that its links hear then. Floats are heard in full.
pub type Excerpt { span: Span, links: List<Link>, channels: List<Channel>, inputs: Size }

pub fn Excerpt.new(sounds: [Sound], mix: Size, span: Span, offered: [Link]) -> Excerpt {
  links = offered.filter(link => sound.reaches(sounds, link, span.start, span.end))
  all = links + [Link { track: mix, delay: 0 }]
  var channels = List<Channel>()
  for link, source in take sound.sources(sounds, all, span.start, span.size(), true) {
    for samples in take source.channels {
      if link == links.size or not is_silent(samples) {
        channels.push(Channel { link, samples, is_float: source.is_float })
      }
    }
  }

  inputs = channels.size - sounds[mix].layout.format.channels
  Excerpt { span, links, channels, inputs }
}

// Some of the excerpt's frames, which count from its start.
fn Excerpt.signals(self, span: Span) -> Signals {
  Signals {
    rows: @channels.map(each => Row {
      samples: each.samples[span.start..span.end],
      is_float: each.is_float,
    }),
  }
}

// The moments that each of the mix's channels is fitted by.
fn Excerpt.moments(self, signals: Signals) -> List<Moments> {
  all = Moments.of(signals, Span { start: 0, end: signals.frames() })
  List.filled_by(@channels.size - @inputs, channel => all.with_target(@inputs, @inputs + channel))
}

// What a fit of one channel comes to.
data Fitted { lines: List<Line>, is_exact: Bool, is_calm: Bool }

fn Fitted.new(moments: Moments) -> Fitted {
  var solver = Fit()
  expected = solver.estimate_of(moments)
  solver.match_estimate(moments, expected)
  solver.make_lean(moments)
  Fitted {
    lines: solver.lines(),
    is_exact: fit.is_exact(solver.estimate, moments),
    is_calm: fit.noise(solver.estimate, moments) < calm_variance,
  }
}

// The places of the links that some fits use, in order.
fn Excerpt.used_by(self, fits: [Fitted]) -> List<Size> {
  var used = Set<Size>()
  for each in fits {
    for line in each.lines { used.add(@channels[line.row].link) }
  }

  used.keys().sorted()
}

// Where two links would do as well, the earlier is the one that's heard.
pub fn Excerpt.hearing(self) -> Hearing {
  var steps = List<Step>(), missed = planes.silent(@channels.size - @inputs, @span.size())
  for start in 0..@span.size() by step_frames {
    end = min(start + step_frames, @span.size())
    signals = @signals(Span { start, end })
    fits = @moments(signals).map(moments => Fitted(moments))
    is_calm = fits.all(each => each.is_calm)
    var used = @used_by(fits)
    if not fits.all(each => each.is_exact) {
      careful = @carefully_fitted(signals)
      used = @without_doubtful(careful, is_calm)
      for channel, samples in careful.missed { missed[channel][start..end].copy_from(samples) }
    }

    span = Span { start: @span.start + start, end: @span.start + end }
    steps.push(Step { span, links: used.map(link => @links[link]), is_calm })
  }

  sounding = @channels[..@inputs].map(each => @links[each.link])
  Hearing { steps, paused: @links.filter(link => not sounding.has(link)), missed }
}

// Fits of whitened signals, with their moments, and what their lines miss of the real ones.
data Careful { moments: List<Moments> = [], fits: List<Fitted> = [], missed: Planes }

// Each pass takes out louder sources, and so lets the next hear quieter ones.
const most_passes = 3

// Any sound with the same notes or the same bass can explain much of what's left, but only a real
// source explains what can't be predicted. So this starts with no links, and fits only that.
fn Excerpt.carefully_fitted(self, signals: Signals) -> Careful {
  count = @channels.size - @inputs
  var careful = Careful {
    missed: List.filled_by(count, i => segment.missed_by(signals, @inputs + i, [])),
  }

  for _ in 0..most_passes {
    moments = @moments(whiten.signals_of(whiten.whitened(signals, summed(careful.missed))))
    fits = moments.map(each => Fitted(each))
    is_settled = @used_by(fits) == @used_by(careful.fits)
    missed = List.filled_by(count, i => segment.missed_by(signals, @inputs + i, fits[i].lines))
    careful = Careful { moments, fits, missed }
    if is_settled { break }
  }

  careful
}

// One signal that has every channel's notes. Unequal weights keep the channels from canceling.
fn summed(channels: [List<i32>]) -> List<i32> {
  List.filled_by(channels[0].size, frame => {
    var sum = 0.0
    for channel, samples in channels { sum += F64(samples[frame]) * 4.0 / F64(4 + channel) }
    i32(sum.to_int_clamped(i32.min_value(), i32.max_value()))
  })
}

// A limiter's sudden moves let any link explain a little. So some channel's leftover has to be this
// many times as strong without a link, and more so if another delay of its track matters more.
const least_loss = 1.05
const least_second_loss = 2.0

// Drops the links that matter too little, one at a time, since another may then matter more.
fn Excerpt.without_doubtful(self, careful: Careful, is_calm: Bool) -> List<Size> {
  var used = @used_by(careful.fits)
  loop {
    with_all = @variances(careful, used)
    var losses = Map<Size, F64>()
    for link in used {
      for channel, variance in @variances(careful, used.filter(other => other != link)) {
        losses[link] = max(losses.get(link) else 0.0, variance / with_all[channel])
      }
    }

    doubtful = used.filter(link => {
      greater = used.filter(
        other => @links[other].track == @links[link].track and losses[other] > losses[link]
      )
      is_smear = not is_calm and greater.any(other => are_near(@links[other], @links[link]))
      is_smear or losses[link] < if greater.is_empty() { least_loss } else { least_second_loss }
    })

    least = doubtful.min_by(link => losses[link]) else return used
    used.retain(link => link != least)
  }
}

// What's left of each channel, if it's fitted with just some of the links.
fn Excerpt.variances(self, careful: Careful, links: [Size]) -> List<F64> {
  var solver = Fit()
  careful.moments.map(
    moments => solver.solve_among(moments, row => links.has(@channels[row].link)).variance
  )
}
