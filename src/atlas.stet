// Finds where in the earlier tracks a short window of a mix came from.
//
// A window is too short to stand out in a fold of a whole track (delay.stet). So each track is
// divided into sections, which are folded by themselves, in just a few laps. A peak names one place
// in each lap of its section, and the sound at each of those is then compared with the window.

import cores
import math
import parallel
import ./archive { Delay, Link }
import ./delay { Correlator, Peak }
import ./hearing
import ./moments { Row, Signals }
import ./planes
import ./sound { Sound }
import ./whiten

pub const window_frames = 8192

// A loop this long is transformed in the cache.
const period = 1 << 16

// A longer delivery gets more laps and not more sections, so that a search's time has a bound.
const least_laps = 4
const most_sections = 256

// In standard deviations, a peak that's worth a closer look, and one that's then believed.
const least_peak: F32 = 5.0
const least_close_peak: F32 = 6.5
const most_peaks = 6

data Section { track: Size, start: Size, spectrum: List<i8> }

pub type Atlas { wide: Correlator, close: Correlator, laps: Size, sections: List<Section> = [] }

pub fn Atlas.new(sounds: [Sound]) -> Atlas {
  frames = sounds.sum(track => track.layout.frames)
  Atlas {
    wide: Correlator(period / 2),
    close: Correlator(window_frames),
    laps: max(frames.ceil_div(most_sections * period), least_laps),
  }
}

// Reads those of the tracks that it doesn't have yet.
pub fn Atlas.add(edit self, sounds: [Sound], tracks: [Size]) {
  var starts = List<(Size, Size)>()
  for track in tracks {
    if @sections.any(section => section.track == track) { continue }
    for start in 0..sounds[track].layout.frames by @laps * period { starts.push((track, start)) }
  }

  added = cores.map(starts, ((track, start)) => @section_at(sounds, track, start))
  @sections.append(added)
}

fn Atlas.section_at(self, sounds: [Sound], track: Size, start: Size) -> Section {
  source = sounds[track]
  var fold = List.filled(period, F32(0)), room = List<u8>()
  var channels = planes.silent(source.layout.format.channels, period / 4)
  for at in start..min(start + @laps * period, source.layout.frames) by period / 4 {
    source.read(at, period / 4, edit channels, edit room)
    delay.wind(emphasized(channels), at - start, edit fold)
  }

  Section { track, start, spectrum: @wide.flat_spectrum(edit fold) }
}

fn emphasized(channels: [List<i32>]) -> List<i16> {
  var sum = List.filled(channels[0].size, i16(0))
  for channel, samples in channels { delay.add_emphasized(samples, channel, edit sum) }
  sum
}

fn spectrum_of(correlator: Correlator, samples: [i16]) -> List<i8> {
  var fold = List.filled(correlator.period(), F32(0))
  delay.wind(samples, 0, edit fold)
  correlator.flat_spectrum(edit fold)
}

// Returns the links to some tracks that can be heard in a window, which begins at the mix's frame
// `start`. The clearest is first.
pub fn Atlas.links(
  self,
  sounds: [Sound],
  tracks: [Size],
  start: Size,
  window: [List<i32>],
) -> List<Link> {
  require window.all(samples => samples.size <= window_frames)

  samples = emphasized(window)
  (wide, close) = (spectrum_of(@wide, samples), spectrum_of(@close, samples))
  peaks = parallel.map(@sections, section => {
    if tracks.has(section.track) {
      @wide.peak(wide, section.spectrum)
    } else {
      Peak { lag: 0, height: 0.0 }
    }
  })

  highest = List
    .filled_by(peaks.size, i => i)
    .filter(i => peaks[i].height >= least_peak)
    .sorted_by(i => -peaks[i].height)
  var found = List<(Link, F32)>()
  for i in highest.first_items(most_peaks) {
    section = @sections[i]
    source = sounds[section.track]
    first = section.start - peaks[i].lag
    for offset in first..min(first + (@laps + 1) * period, source.layout.frames) by period {
      if offset + window_frames <= section.start { continue }
      heard = emphasized(source.channels(offset, window_frames))
      Peak { lag, height } = @close.peak(close, spectrum_of(@close, heard))
      late = (lag + window_frames) % @close.period() - window_frames
      if height >= least_close_peak and Delay.of(start - offset + late) is some(delay) {
        found.push((Link { track: section.track, delay }, height))
      }
    }
  }

  var links = List<Link>()
  for (link, _) in found.sorted_by(((_, height)) => -height).first_items(most_peaks) {
    for each in [link, sharpened(sounds, link, start, window)] { links.push_unique(each) }
  }

  links
}

// How far off a peak may be.
const most_drift = 48

// A source with little treble has a broad peak. So this moves a link to the delay at which the two
// are most alike, once what the window's own past predicts is taken out of both.
fn sharpened(sounds: [Sound], link: Link, start: Size, window: [List<i32>]) -> Link {
  mix = hearing.summed(window)
  if mix.size < 4 * most_drift { return link }
  source = hearing.summed(sounds[link.track].channels(start - link.delay, mix.size))
  white = whiten.whitened(
    Signals { rows: [Row { samples: mix }, Row { samples: source }] },
    mix,
    keeps_level: true,
  ).map(row => row.samples.map(sample => F64(sample)))
  middle = white[0][most_drift..mix.size - most_drift]
  likenesses = List.filled_by(2 * most_drift + 1, first => {
    part = white[1][first..first + middle.size]
    math.dot(middle, part).abs() / (math.dot(part, part) + 1.0).sqrt()
  })

  first = likenesses.find_max_by(each => each) else return link
  Link { ..link, delay: Delay.of(link.delay + most_drift - first) else link.delay }
}
