// Says which of some links are heard in a short part of a mix, and what they leave unexplained.

import ./archive { Link }
import ./fit { Fit, Line }
import ./mixer { Span, is_silent }
import ./moments { Moments, Row, Signals }
import ./planes { Planes }
import ./probe { calm_variance }
import ./segment
import ./sound { Sound }
import ./whiten

// Each gain is taken to be one straight ramp for this many frames.
pub const step_frames = 1024

// An equalizer smears a track over about this many frames, so a delay that's so near another helps
// a little though nobody used it. A real one helps a lot.
const near_frames = 64

pub fn are_near(a: Link, b: Link) -> Bool {
  a.track == b.track and (a.delay - b.delay).abs() <= near_frames
}

// The links that are heard in some frames. It's calm if they leave no more than rounding and dither
// would.
pub data Step { span: Span, links: List<Link>, is_calm: Bool }

// `paused` has the links that had only silence to offer. `missed` is empty if every step is calm.
pub data Hearing { steps: List<Step>, paused: List<Link>, missed: Planes }

pub fn Hearing.is_calm(self) -> Bool { @steps.all(step => step.is_calm) }

pub fn links_in(steps: [Step]) -> List<Link> {
  var links = List<Link>()
  for step in steps {
    for link in step.links { links.push_unique(link) }
  }

  links
}

// One channel, and the place of its link. The mix's own have none.
data Channel { link: Size?, samples: List<i32>, is_float: Bool }

// Some frames of a mix, after the channels that its links hear then. Floats are heard in full.
pub type Excerpt { span: Span, links: List<Link>, channels: List<Channel>, inputs: Size }

pub fn Excerpt.new(sounds: [Sound], mix: Size, span: Span, offered: [Link]) -> Excerpt {
  links = offered.filter(link => sound.reaches(sounds, link, span.start, span.end))
  all = links + [Link { track: mix, delay: 0 }]
  var channels = List<Channel>()
  for i, source in take sound.sources(sounds, all, span.start, span.size(), true) {
    link = if i < links.size { Size(i) } else { none }
    for samples in take source.channels {
      if link is none or not is_silent(samples) {
        channels.push(Channel { link, samples, is_float: source.is_float })
      }
    }
  }

  inputs = channels.size - sounds[mix].layout.format.channels
  Excerpt { span, links, channels, inputs }
}

fn Excerpt.signals(self) -> Signals {
  Signals { rows: @channels.map(each => Row { samples: each.samples, is_float: each.is_float }) }
}

// What a fit of one channel in one step comes to.
data Fitted { lines: List<Line>, is_calm: Bool }

// Fits each of the mix's channels in some of the excerpt's frames.
fn Excerpt.fitted(self, signals: Signals, span: Span) -> List<Fitted> {
  all = Moments.of(signals, span)
  var solver = Fit()
  List.filled_by(@channels.size - @inputs, channel => {
    moments = all.with_target(@inputs, @inputs + channel)
    expected = solver.estimate_of(moments)
    solver.match_estimate(moments, expected)
    solver.make_lean(moments)
    Fitted { lines: solver.lines(), is_calm: fit.noise(solver.estimate, moments) < calm_variance }
  })
}

// Where two links would do as well, the earlier is the one that's heard.
pub fn Excerpt.hearing(self) -> Hearing {
  signals = @signals()
  spans = segment.spans_of(signals, step_frames)
  var fits = spans.map(span => @fitted(signals, span)), missed = Planes()
  are_calm = fits.map(channels => channels.all(each => each.is_calm))
  if are_calm.has(false) {
    // Any sound with the same bass can explain some of what's left, but only a real source explains
    // its treble too. So the rough steps are fitted again, with all of what's left made as loud.
    rough = @missed(spans, fits)
    loudest = rough.max_by(energy_of) else panic("a mix has a channel")
    white = whiten.whitened(signals, loudest)
    for i, span in spans {
      if not are_calm[i] { fits[i] = @fitted(whiten.signals_of(white), span) }
    }

    missed = @missed(spans, fits)
  }

  steps = List.filled_by(spans.size, i => Step {
    span: Span { start: @span.start + spans[i].start, end: @span.start + spans[i].end },
    links: @links_of(fits[i], are_calm[i]),
    is_calm: are_calm[i],
  })

  paused = @links.filter(link => not @channels.any(each => each.link == @links.find(link)))
  Hearing { steps, paused, missed }
}

fn energy_of(samples: List<i32>) -> F64 { samples.sum(sample => F64(sample) * F64(sample)) }

fn Excerpt.missed(self, spans: [Span], fits: [List<Fitted>]) -> Planes {
  signals = @signals()
  var missed = planes.silent(@channels.size - @inputs, @span.size())
  for channel, edit samples in missed {
    for i, span in spans {
      segment.store_missed_by(
        signals,
        @inputs + channel,
        fits[i][channel].lines,
        span,
        edit samples,
      )
    }
  }

  missed
}

// Of links that are near each other, only the loudest counts, unless together they explain it all.
fn Excerpt.links_of(self, fits: [Fitted], is_calm: Bool) -> List<Link> {
  var levels = Map<Size, F64>()
  for each in fits {
    for line in each.lines {
      if @channels[line.row].link is some(link) {
        levels.get_or_insert(link, 0.0) += line.level.abs()
      }
    }
  }

  loudest = levels.filter((link, level) => {
    is_calm
      or levels.all((other, more) => more <= level or not are_near(@links[other], @links[link]))
  })

  loudest.keys().sorted().map(link => @links[link])
}
