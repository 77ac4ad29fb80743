// Works out which tracks each mix draws on, and at what delays.
//
// Each stem is folded whole as it's packed, but a mix is first judged by an excerpt. The loud stems
// stand out in that. Taking them away, by a rough fit, uncovers the quiet ones, and any stem that's
// used again at another delay. Whatever is still unexplained once the mix has been coded is folded
// whole too, and shows any track that the excerpt missed.
//
// That finds few of the pieces in a mix that was recut. So a few windows are then tried by
// themselves, and if one shows a cut, all of the mix is searched (recut.stet).

import cores
import parallel
import ./archive { Delay, Link, Role, most_delays }
import ./atlas { Atlas, window_frames }
import ./block { Source }
import ./delay { Correlator, Folds, Signature }
import ./drift { Drift, Reading }
import ./hearing { Excerpt, Hearing }
import ./lanes
import ./mixer { Span }
import ./moments { Row, Signals }
import ./recut
import ./search
import ./segment
import ./sound { Sound }
import ./splice
import ./tone { Tone }
import ./wav

// An excerpt has at least this many pieces, and at least this share of a long track.
const piece_frames = 8192
const least_pieces = 64
const excerpt_share = 64

// Every link has to be read in full. A stem's second delay may be a chance likeness of a few
// clicks, and an earlier mix can mislead the fit. So those are tried on a few pieces or blocks
// first, and have to save this share of their bytes.
const trial_pieces = 24
const trial_blocks = 4

table least_saving(role: Role) -> F64 {
  :stem => 0.02
  :mix  => 0.08
}

// What a delay that's near another to the same track has to save.
const least_near_saving = 0.25

// Delays that are going to settle do so in a few moves.
const most_moves = 12

// The fewest windows that are tried for a cut.
const least_probes = 6

// In bits for each sample, a rough fit that's about what rounding alone would give.
const exact_bits = -1.5

// What's known of a track that has been packed. The signature is of what its links don't explain.
data Packed { links: List<Link>, signature: Signature }

pub type Finder { correlator: Correlator, atlas: Atlas, earlier: List<Packed> }

pub fn Finder.new(sounds: [Sound]) -> Finder {
  longest = if has_links(sounds) {
    sounds.map(track => track.layout.frames).max() else 0
  } else {
    0
  }

  Finder { correlator: Correlator(longest), atlas: Atlas(sounds), earlier: [] }
}

// Whether any track could draw on another. The stems have to come before the mixes.
pub fn has_links(sounds: [Sound]) -> Bool {
  sounds.size > 1 and sounds.any(track => track.role is :mix)
}

pub fn Finder.empty_folds(self) -> Folds { @correlator.empty_folds() }

pub fn Finder.signature(self, take folds: Folds, frames: Size) -> Signature {
  @correlator.signature(folds, frames)
}

// Moves on to the next track.
pub fn Finder.record(edit self, take links: List<Link>, take unexplained: Signature) {
  @earlier.push(Packed { links, signature: unexplained })
}

// The signature of what some links leave unexplained, and roughly the bits for each sample of it.
data Survey { signature: Signature, bits: F64 }

// Finds the next track's links from an excerpt.
pub fn Finder.first_links(self, sounds: [Sound]) -> List<Link> {
  frames = sounds[@earlier.size].layout.frames
  var links = List<Link>()
  (stems, mixes) = (@candidates(sounds, :stem), @candidates(sounds, :mix))
  if stems.is_empty() and mixes.is_empty() { return links }

  pieces = excerpt(frames, max(least_pieces, frames / piece_frames / excerpt_share))
  trial = excerpt(frames, trial_pieces)
  var rest = @survey(sounds, pieces, [])
  while rest.bits >= exact_bits or links.is_empty() {
    var more = @with_useful(sounds, links, @heard(rest.signature, stems), _ => copy trial)
    if more.size == links.size { break }
    var next = @survey(sounds, pieces, more)
    if next.bits >= exact_bits {
      aligned = @aligned(sounds, pieces, more, fixed: [])
      if aligned != more { (more, next) = (aligned, @survey(sounds, pieces, aligned)) }
    }

    if not next.bits < rest.bits { break }
    (links, rest) = (more, next)
  }

  tuned = @with_tones(sounds, links, stems, pieces)
  if tuned != links { (links, rest) = (tuned, @survey(sounds, pieces, tuned)) }
  if rest.bits < exact_bits { return links }
  offered = @heard(rest.signature, mixes) + mixes.filter_map(track => @through_stems(links, track))

  // An earlier mix would hide any of its stems that were missed, and they explain more than it
  // does.
  for link in @stems_behind(sounds, offered) {
    is_missed = not links.any(other => other.track == link.track)
    if is_missed and @is_worth_linking(sounds, links, link, trial) { links.push(link) }
  }

  @with_useful(sounds, links, offered, _ => copy trial)
}

// Correlation gives a steady tone delays that only come near, or none. So those are found again
// another way, and replaced if that makes the pieces smaller.
fn Finder.with_tones(
  self,
  sounds: [Sound],
  links: [Link],
  stems: [Size],
  pieces: [Span],
) -> List<Link> {
  tones = cores.map(stems, track => Tone.of(sounds, track)).filter_map(each => each)
  if tones.is_empty() { return copy links }
  to_beat = @trial_size(sounds, links, pieces)
  if search.is_negligible(to_beat, pieces.sum(piece => piece.size())) { return copy links }

  var tuned = tone.retuned(tones, sounds, @earlier.size, links, pieces)
  for each in tones {
    for _ in 1..most_delays {
      more = each.link(tones, sounds, @earlier.size, tuned, pieces) else break
      if not @is_worth_linking(sounds, tuned, more, pieces) { break }
      tuned.push(more)
    }
  }

  tuned.sort_by(link => link.track)
  if @trial_size(sounds, tuned, pieces) < to_beat { tuned } else { copy links }
}

// Adds any links that the excerpt missed, given the size of each block that was coded with the
// others, and all that they leave unexplained.
pub fn Finder.with_overlooked(
  self,
  sounds: [Sound],
  links: [Link],
  sizes: [Size],
  unexplained: Signature,
) -> List<Link> {
  blocks = sounds[@earlier.size].blocks()
  costliest = List
    .filled_by(blocks.size, i => i)
    .sorted_by(i => -sizes[i])
    .map(i => Span { start: blocks[i].0, end: blocks[i].0 + blocks[i].1 })
  offered = @heard(unexplained, @candidates(sounds, :stem) + @candidates(sounds, :mix))
  more = @with_useful(sounds, links, offered, link => first_reached(sounds, link, costliest))
  added = more.filter(link => not links.has(link))
  if added.is_empty() { return more }

  tried = added.flat_map(link => first_reached(sounds, link, costliest))
  @aligned(
    sounds,
    costliest.filter(span => tried.has(span)).flat_map(span => span.parts(piece_frames)),
    more,
    fixed: links,
  )
}

// Whether the next track seems to have been cut, given what its links leave in each window.
pub fn Finder.is_cut(edit self, sounds: [Sound], links: [Link], costs: [Size]) -> Bool {
  mix = @earlier.size
  tracks = @searched(sounds)
  if tracks.is_empty() or sounds[mix].layout.frames < window_frames { return false }

  if takes_turns(sounds, mix, links) { return true }

  windows = probes(sounds[mix].layout, costs)
  rough = cores
    .map(windows, span => (span, Excerpt(sounds, mix, span, links).hearing()))
    .filter(((_, heard)) => not heard.is_calm())
  if rough.is_empty() { return false }
  @atlas.add(sounds, tracks)
  cores.map(rough, ((span, heard)) => @has_piece(sounds, links, span, heard)).has(true)
}

// Whether two delays of a track take turns, as pieces do and echoes don't. Each then has a window
// in which it's heard, and the other isn't, though it's the louder.
fn takes_turns(sounds: [Sound], mix: Size, links: [Link]) -> Bool {
  if Set.of(links.map(link => link.track)).size == links.size { return false }
  windows = spread(recut.windows_of(sounds[mix].layout.frames), trial_pieces)
  turns = cores
    .map(windows, span => {
      excerpt = Excerpt(sounds, mix, span, links)
      heard = excerpt.hearing().links()
      heard.flat_map(
        link => links
          .filter(
            other => other.track == link.track
              and not heard.has(other)
              and excerpt.peak(other) > excerpt.peak(link)
          )
          .map(other => (link, other))
      )
    })
    .flatten()
  turns.any(((link, other)) => turns.has((other, link)))
}

// The windows to try. Half are the costliest in their parts of the mix, and the rest are spread
// over all that aren't explained. A longer mix gets more, but each takes longer too.
fn probes(layout: wav.Layout, costs: [Size]) -> List<Span> {
  windows = recut.windows_of(layout.frames)
  costly = List
    .filled_by(windows.size, i => i)
    .filter(i => not search.is_negligible(costs[i], windows[i].size() * layout.format.channels))
  count = max(least_probes, windows.size.isqrt() / 6) / 2
  var chosen = spread(costly.map(i => windows[i]), count)
  for part in costly.chunks(max(costly.size.ceil_div(count), 1)) {
    if part.max_by(i => costs[i]) is some(i) { chosen.push_unique(windows[i]) }
  }

  chosen
}

// Whether a window has pieces that the links miss, and that make it smaller.
fn Finder.has_piece(self, sounds: [Sound], links: [Link], span: Span, heard: Hearing) -> Bool {
  offered = @atlas.links(sounds, @searched(sounds), span.start, heard.missed)
    .filter(link => not links.has(link) and @through_stems(links, link.track) != link)
  if offered.is_empty() { return false }
  steps = Excerpt(sounds, @earlier.size, span, links + offered).hearing().steps
  found = offered.filter(link => steps.any(step => step.links.has(link)))
  if found.is_empty() { return false }

  // What only adds to another delay of its track may be a room's echo, so it has to save more.
  alone = found.filter(link => steps.any(step => {
    step.links.has(link) and step.links.count(other => other.track == link.track) == 1
  }))

  size = @trial_size(sounds, links, [span])
  if saves(@trial_size(sounds, links + found, [span]), size, least_near_saving) { return true }
  role = alone.min_by(link => link.track).map(link => sounds[link.track].role) else return false
  saves(@trial_size(sounds, links + alone, [span]), size, least_saving(role))
}

// The tracks to look for pieces in. A mix that its links explain has no sound of its own to find.
fn Finder.searched(self, sounds: [Sound]) -> List<Size> {
  (@candidates(sounds, :stem) + @candidates(sounds, :mix)).filter(
    track => not @earlier[track].signature.is_silent()
  )
}

// Finds the links of a track that was cut, given those that were found for it as a whole.
pub fn Finder.cut_links(edit self, sounds: [Sound], known: [Link]) -> List<Link> {
  (mix, tracks) = (@earlier.size, @searched(sounds))
  @atlas.add(sounds, tracks)
  earlier = @earlier.map(packed => packed.links)
  found = recut.Search { sounds, mix, known, earlier, atlas: @atlas, tracks }.pieces()
  frames = sounds[mix].layout.frames
  lanes.links_for(splice.settled(sounds, mix, found), frames)
}

// The blocks to try a link on.
fn first_reached(sounds: [Sound], link: Link, blocks: [Span]) -> List<Span> {
  copy blocks.filter(span => reaches(sounds, link, span)).first_items(trial_blocks)
}

fn reaches(sounds: [Sound], link: Link, span: Span) -> Bool {
  sound.reaches(sounds, link, span.start, span.end)
}

// What's heard in a piece. Most spot effects don't reach it, so they're left out.
fn sources_in(
  sounds: [Sound],
  links: [Link],
  piece: Span,
  hears_floats: Bool = false,
) -> List<Source> {
  near = links.filter(link => reaches(sounds, link, piece))
  sound.sources(sounds, near, piece.start, piece.size(), hears_floats)
}

// Adds the offered links that are new and seem worth reading. `trial_for` says where to try one.
fn Finder.with_useful(
  self,
  sounds: [Sound],
  take links: List<Link>,
  offered: [Link],
  trial_for: fn(Link) -> List<Span>,
) -> List<Link> {
  for i, link in offered {
    delays = links.count(other => other.track == link.track)
    if links.has(link) or offered[..i].has(link) or delays >= most_delays { continue }
    is_sure = delays == 0 and sounds[link.track].role is :stem
    if is_sure or @is_worth_linking(sounds, links, link, trial_for(link)) { links.push(link) }
  }

  // In the order of the stems, the ramps are likeliest to be added up as the mixer added them.
  links.sort_by(link => link.track)
  links
}

// The tracks of one role that the next may draw on.
fn Finder.candidates(self, sounds: [Sound], role: Role) -> List<Size> {
  next = sounds[@earlier.size]
  var found = List<Size>()
  for index, track in sounds[..@earlier.size] {
    if next.role is :mix
        and track.role == role
        and track.layout.format.rate == next.layout.format.rate {
      found.push(index)
    }
  }

  found
}

// A link to each of the candidates that can be heard in a signature.
fn Finder.heard(self, target: Signature, candidates: [Size]) -> List<Link> {
  delays = parallel.map(candidates, track => @correlator.delay(target, @earlier[track].signature))
  var links = List<Link>()
  for i, found in delays {
    if found is some(delay) { links.push(Link { track: candidates[i], delay }) }
  }

  links
}

// The delay that lines up an earlier mix's stems with most of ours.
fn Finder.through_stems(self, ours: [Link], track: Size) -> Link? {
  var votes = Map<Int, Int>()
  for theirs in @earlier[track].links {
    for link in ours {
      if link.track == theirs.track and theirs.cuts.is_empty() {
        votes.increment(link.delay - theirs.delay)
      }
    }
  }

  entries = votes.entry_list()
  likeliest = try entries.max_by(entry => entry.value)
  Link { track, delay: try Delay.of(likeliest.key) }
}

// The stems of some earlier mixes, at the delays that they'd be heard at through those.
fn Finder.stems_behind(self, sounds: [Sound], mixes: [Link]) -> List<Link> {
  var stems = List<Link>()
  for mix in mixes {
    for theirs in @earlier[mix.track].links {
      if sounds[theirs.track].role is :stem
          and theirs.cuts.is_empty()
          and Delay.of(mix.delay + theirs.delay) is some(delay) {
        stems.push_unique(Link { track: theirs.track, delay, cuts: [] })
      }
    }
  }

  stems
}

// Returns `count` pieces of a track, or all of it. They're unevenly spaced, so that they can't keep
// step with its pauses.
fn excerpt(frames: Size, count: Size) -> List<Span> {
  slots = frames.ceil_div(piece_frames)
  taken = min(count, slots)
  List.filled_by(taken, i => {
    (first, next) = (i * slots / taken, (i + 1) * slots / taken)
    start = (first + (next - first) * (i * 618 % 1000) / 1000) * piece_frames
    Span { start, end: min(start + piece_frames, frames) }
  })
}

fn Finder.survey(self, sounds: [Sound], pieces: [Span], links: [Link]) -> Survey {
  mix = sounds[@earlier.size]
  (folds, bits) = cores.fold(
    pieces,
    :in_order,
    (@empty_folds(), 0.0),
    piece => {
      sources = sources_in(sounds, links, piece)
      (piece.start, survey_piece(mix.channels(piece.start, piece.size()), sources))
    },
    (edit total, take part) => {
      total.0.add(part.0, part.1.0)
      total.1 += part.1.1
    },
  )

  samples = pieces.sum(piece => piece.size()) * mix.layout.format.channels
  Survey { signature: @signature(folds, mix.layout.frames), bits: bits / F64(max(samples, 1)) }
}

fn survey_piece(channels: [List<i32>], sources: [Source]) -> (List<i16>, F64) {
  inputs = sources.flat_map(source => source.channels.map(samples => Row { samples }))
  var emphasized = List.filled(channels[0].size, i16(0)), bits = 0.0
  signals = Signals { rows: copy inputs + channels.map(samples => Row { samples }) }
  for channel, rough in segment.rough_fits(signals, inputs.size) {
    delay.add_emphasized(rough.missed, channel, edit emphasized)
    bits += rough.bits
  }

  (emphasized, bits)
}

// Moves the delays by their drifts, for as long as that explains the pieces better.
// The `fixed` ones were found elsewhere in the track, so these pieces can't judge them.
fn Finder.aligned(
  self,
  sounds: [Sound],
  pieces: [Span],
  links: [Link],
  fixed: [Link],
) -> List<Link> {
  var best = copy links, reading = @drifts(sounds, pieces, best)
  for _ in 0..most_moves {
    drifts = List.filled_by(links.size, i => if fixed.has(links[i]) {
      Drift {}
    } else {
      reading.drifts[i]
    })

    var steps = drifts.map(each => each.frames()), moved = copy best

    // A last frame may be rounded away, so the clearest drift is then given one.
    if steps.all(step => step == 0) and drifts.find_max_by(each => each.evidence()) is some(i) {
      steps[i] = drifts[i].direction()
    }

    for i, edit link in moved { link.delay = Delay.of(link.delay + steps[i]) else link.delay }

    if moved == best { break }
    next = @drifts(sounds, pieces, moved)
    if not next.bits < reading.bits { break }
    (best, reading) = (moved, next)
  }

  @without_false_moves(sounds, pieces, links, best)
}

// A fit goes by the bass, which an equalizer shifts much as a delay does. So each move has to make
// some pieces smaller, unless its stem plays no part in them.
fn Finder.without_false_moves(
  self,
  sounds: [Sound],
  pieces: [Span],
  before: [Link],
  take after: List<Link>,
) -> List<Link> {
  var kept = List<Link>()
  for i, link in before {
    if after[i] != link {
      var undone = copy after
      undone[i] = link
      trial = spread(pieces.filter(piece => reaches(sounds, link, piece)), trial_pieces)
      (moved, unmoved) = (@trial_size(sounds, after, trial), @trial_size(sounds, undone, trial))
      if moved != unmoved and not saves(moved, unmoved, least_saving(:stem)) { after = undone }
    }

    kept.push_unique(after[i])
  }

  kept
}

fn saves(size: Int, other_size: Int, share: F64) -> Bool {
  F64(size) < (1.0 - share) * F64(other_size)
}

// At most `count` of the pieces, from all over.
fn spread(pieces: [Span], count: Size) -> List<Span> {
  taken = min(count, pieces.size)
  List.filled_by(taken, i => pieces[i * pieces.size / taken])
}

fn Finder.drifts(self, sounds: [Sound], pieces: [Span], links: [Link]) -> Reading {
  mix = sounds[@earlier.size]
  cores.fold(
    pieces,
    :in_order,
    Reading { drifts: List.filled(links.size, Drift {}) },
    piece => {
      channels = mix.channels(piece.start, piece.size())
      (piece, drift.measure(channels, sources_in(sounds, links, piece)))
    },
    (edit total, take part) => {
      (piece, reading) = part
      total.bits += reading.bits
      var source = 0
      for i, link in links {
        if not reaches(sounds, link, piece) { continue }
        total.drifts[i] = total.drifts[i].plus(reading.drifts[source])
        source += 1
      }
    },
  )
}

// Whether one more link makes some pieces of the next track enough smaller.
fn Finder.is_worth_linking(
  self,
  sounds: [Sound],
  links: [Link],
  more: Link,
  pieces: [Span],
) -> Bool {
  is_near = links.any(link => hearing.are_near(link, more))
  share = if is_near { least_near_saving } else { least_saving(sounds[more.track].role) }
  saves(@trial_size(sounds, links + [more], pieces), @trial_size(sounds, links, pieces), share)
}

// Whether the next track is to hear floats in full. A desk that works in 24 bits rounded them
// first.
pub fn Finder.hears_floats(self, sounds: [Sound], links: [Link]) -> Bool {
  if not links.any(link => sounds[link.track].layout.format.encoding.is_float) { return false }
  layout = sounds[@earlier.size].layout
  trial = excerpt(layout.frames, trial_pieces)
  in_full = @trial_size(sounds, links, trial)

  // Coding a mix the wrong way is slow, so that's only tried if there's something to gain.
  samples = trial.sum(piece => piece.size()) * layout.format.planes()
  search.is_negligible(in_full, samples)
    or not saves(
      @trial_size(sounds, links, trial, hears_floats: false),
      in_full,
      least_saving(:stem),
    )
}

// The bytes that some pieces of the next track would be coded in.
fn Finder.trial_size(
  self,
  sounds: [Sound],
  links: [Link],
  pieces: [Span],
  hears_floats: Bool = true,
) -> Int {
  mix = sounds[@earlier.size]
  cores
    .map(pieces, piece => {
      (_, planes) = mix.original(piece.start, piece.size())
      sources = sources_in(sounds, links, piece, hears_floats)
      block.encode(mix.layout.format, piece.size(), sources, planes).size
    })
    .sum()
}
