// Finds the delay of a stem that's a steady tone or chord.
//
// Correlation can't, since each cycle is nearly the same as the next, but only the right one
// explains a mix's last bits. So the other stems are taken out of one window of the mix, and what's
// left is compared with every part of the stem.

import cores
import math
import ./archive { Delay, Link, block_frames }
import ./fit { Fit }
import ./likeness { Match, window_frames }
import ./mixer { Span, is_silent }
import ./moments { Moments, Row, Signals }
import ./planes { Planes }
import ./sound { Sound }

// `sample` is a part of the stem, from the frame `start` on, that the rest of it is like.
pub type Tone { track: Size, start: Size, sample: Planes }

const most_parts = 5
const longest_sample = 5 * window_frames

// The most that the sample may miss of another part of the stem, and of a window that has the tone.
const most_unlike = 0.65
const most_hidden = 0.75

// Returns none unless the stem is the same all through, wherever it isn't silent.
pub fn Tone.of(sounds: [Sound], track: Size) -> Tone? {
  stem = sounds[track]
  count = min(most_parts, stem.layout.frames / (2 * window_frames))
  var tone: Tone? = none, is_steady = false
  for part in 0..count {
    // The parts are unevenly spaced, so that they can't keep step with a loop.
    room = stem.layout.frames / count
    size = min(room, longest_sample)
    start = part * room + (room - size) * (part * part * 618 % 997) / 997
    channels = stem.channels(start, size)
    channel = channels.find_where(samples => not is_silent(samples)) else continue
    if tone is some(first) {
      // A rumble has so few waves that one window of it may match by chance, but not a whole part.
      values = channels[channel].map(sample => F64(sample))
      found = first.match_of(values[..window_frames], channel)
      matched = stem.channels(found.offset, size)[channel].map(sample => F64(sample))
      if not likeness.is_like(values, matched, most_unlike) { return none }
      is_steady = true
    } else {
      tone = Tone { track, start, sample: channels }
    }
  }

  if is_steady { tone } else { none }
}

// The stem's channel that's likeliest to be in one of the mix's.
fn Tone.channel_for(self, channel: Size) -> Size {
  if @sample.get(channel) is some(same) and not is_silent(same) { return channel }
  @sample.find_where(samples => not is_silent(samples)) else panic("a tone's sample has sound")
}

fn Tone.match_of(self, window: [F64], channel: Size) -> Match {
  likeness.best_of(likeness.matches(window, @sample[@channel_for(channel)], @start, 0), 0)
}

// Each tone hides the others until it has been found, so several take this many turns each.
const most_turns = 3

// Replaces a mix's links to the tones with one for each that's heard in the pieces.
pub fn retuned(
  tones: [Tone],
  sounds: [Sound],
  mix: Size,
  links: [Link],
  pieces: [Span],
) -> List<Link> {
  var found = links.filter(link => not is_to_tone(tones, link))
  for _ in 0..if tones.size > 1 { most_turns } else { 1 } {
    for tone in tones {
      found.retain(link => link.track != tone.track)
      if tone.link(tones, sounds, mix, found, pieces) is some(link) { found.push(link) }
    }
  }

  found
}

fn is_to_tone(tones: [Tone], link: Link) -> Bool { tones.any(tone => tone.track == link.track) }

// With a second delay this much later, a fit can meet any phase of a note.
const second_delay = 7

// Returns one more link, or none if the others leave nothing of the tone in any of the pieces.
pub fn Tone.link(
  self,
  tones: [Tone],
  sounds: [Sound],
  mix: Size,
  others: [Link],
  pieces: [Span],
) -> Link? {
  seconds = others
    .filter(link => is_to_tone(tones, link))
    .map(link => Link { ..link, delay: link.delay + second_delay })
  Search { tone: self, sounds, mix, others: others + seconds }.link(pieces)
}

type Search { tone: read Tone, sounds: [Sound], mix: Size, others: List<Link> }

// Each round takes the other stems out more exactly. One note needs two, and a chord a few more.
const most_rounds = 8

fn Search.link(self, pieces: [Span]) -> Link? {
  heard = cores.map(pieces, piece => @heard_at(piece.start)).filter_map(each => each)
  clearest = try heard.min_by(each => each.rest.missed / each.rest.energy)

  // If the tone repeats exactly, many delays fit one window. The safest puts the middle of the stem
  // at the middle of where it's heard.
  frames = @sounds[@tone.track].layout.frames
  starts = heard.map(each => each.start).filter(start => (start - clearest.start).abs() < frames)
  first = @last_heard(starts.min() else clearest.start, -frames)
  last = @last_heard(starts.max() else clearest.start, frames)
  middle = @refined(clearest, (first + last + window_frames - frames) / 2, 1 << 56)

  // But that's only roughly known, and a window in which the stem begins or ends can settle it.
  mix_frames = @sounds[@mix].layout.frames
  ends = [first + window_frames / 2, last - window_frames / 2].map(
    start => max(min(start, mix_frames - window_frames), 0)
  )
  channel = clearest.rest.channel
  var delays: List<Int> = [middle]
  for start in ends {
    if @heard_at(start) is some(end) { delays.push_unique(@refined(end, middle, window_frames)) }
  }

  windows = ends + [clearest.start]
  misses = delays.map(delay => windows.sum(start => @rest_at(start, [delay], channel).missed.ln()))
  Link { track: @tone.track, delay: try Delay.of(delays[try misses.find_min_by(each => each)]) }
}

// Returns the delay that fits a window best, of those within `reach` of the preferred one.
fn Search.refined(self, take heard: Heard, preferred: Int, reach: Size) -> Int {
  stem = @sounds[@tone.track]
  channel = @tone.channel_for(heard.rest.channel)
  offset = heard.start - preferred

  // The stem may begin or end within the window.
  first = max(offset - reach, 1 - window_frames)
  end = min(offset + reach, stem.layout.frames)
  if first >= end { return preferred }
  starts = List.filled_by((end - first).ceil_div(block_frames), i => first + i * block_frames)
  for _ in 0..most_rounds {
    found = cores.map(starts, start => {
      samples = stem.channels(start, min(block_frames, end - start) + window_frames - 1)
      likeness.matches(heard.rest.window, samples[channel], start, offset)
    })

    delay = heard.start - likeness.best_of(found.flatten(), offset).offset
    if delay == heard.delay { break }
    heard = @heard_with(heard.start, delay, heard.rest.channel)
  }

  heard.delay
}

// A window of the mix that has the tone, and a delay that nearly fits there.
data Heard { start: Int, delay: Int, rest: Rest }

fn Search.heard_at(self, start: Int) -> Heard? {
  rough = @rest_at(start, [], none)
  found = @tone.match_of(rough.window, rough.channel)
  if found.missed > most_hidden { return none }
  @heard_with(start, start - found.offset, rough.channel)
}

fn Search.heard_with(self, start: Int, delay: Int, channel: Size) -> Heard {
  Heard { start, delay, rest: @rest_at(start, [delay, delay + second_delay], channel) }
}

// Goes on from a window that has the tone, by halves of `reach`, to the last one that has.
fn Search.last_heard(self, from: Int, reach: Int) -> Int {
  var start = from, step = reach / 2
  while step != 0 {
    if @heard_at(start + step) is not none { start += step }
    step /= 2
  }

  start
}

// One channel of a window without the other links' stems, its energy, and how much of that the tone
// misses.
data Rest { channel: Size, window: List<F64>, energy: F64, missed: F64 }

// The others' gains are only right if the tone is fitted along with them, at delays that are near
// enough. Unless a channel is given, this takes the one with the most left.
fn Search.rest_at(self, start: Int, delays: [Int], channel: Size?) -> Rest {
  near = @others.filter(link => sound.reaches(@sounds, link, start, start + window_frames))
  var rows = Planes()
  for link in near {
    rows += @sounds[link.track].channels(start - link.delay, window_frames)
  }

  others = rows.size
  for delay in delays {
    rows += @sounds[@tone.track].channels(start - delay, window_frames)
  }

  inputs = rows.size
  rows += @sounds[@mix].channels(start, window_frames)

  span = Span { start: 0, end: window_frames }
  all = Moments.of(Signals { rows: rows.map(samples => Row { samples }) }, span)
  var solver = Fit(), loudest = Rest { channel: 0, window: [], energy: -1.0, missed: 0.0 }
  for number, target in rows[inputs..] {
    if channel is some(wanted) and wanted != number { continue }
    missed = solver.solve(all.with_target(inputs, inputs + number)).variance * F64(window_frames)
    var window = target.map(sample => F64(sample))
    for line in solver.lines() {
      if line.row >= others { continue }
      for t, sample in rows[line.row] {
        window[t] -= (line.level + line.slope * (F64(t) - span.middle())) * F64(sample)
      }
    }

    energy = math.dot(window, window)
    if energy > loudest.energy { loudest = Rest { channel: number, window, energy, missed } }
  }

  loudest
}
