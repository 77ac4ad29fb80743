// Works out which tracks each mix draws on, and at what delays.
//
// The loud stems stand out in the mix itself. Taking them away, by a rough fit, uncovers the quiet
// ones, and any stem that's used again at another delay. That's repeated while it helps.

import cores
import parallel
import ./archive { Link }
import ./block { Source }
import ./delay { Correlator, Signature }
import ./moments { Row, Signals }
import ./segment
import ./sound { Sound, batch_size }

// Each round reads the whole mix, and finds at most one more delay for each stem.
const most_rounds = 8

// The signature of what some links leave unexplained, and a rough count of the bits in it.
data Survey { signature: Signature, bits: F64 }

// Returns each track's links. The stems have to come before the mixes.
pub fn links(sounds: [Sound]) -> List<List<Link>> {
  if sounds.size < 2 or sounds.all(track => track.role is :stem) {
    return List.filled(sounds.size, [])
  }

  correlator = Correlator(sounds.map(track => track.layout.frames).max() else 0)
  var wholes = List<Survey>(), found = List<List<Link>>()
  for track in sounds {
    whole = survey(correlator, sounds, track, [])
    found.push(match track.role {
      :stem => []
      :mix => links_of(correlator, sounds, wholes, track, whole)
    })

    wholes.push(whole)
  }

  found
}

// `earlier` has a survey of each track before this mix, and `whole` is the mix's own.
fn links_of(
  correlator: Correlator,
  sounds: [Sound],
  earlier: [Survey],
  mix: Sound,
  whole: Survey,
) -> List<Link> {
  var stems = List<Size>(), mixes = List<Size>()
  for index, track in sounds[..earlier.size] {
    if track.layout.format.rate != mix.layout.format.rate { continue }
    if track.role is :stem { stems.push(index) } else { mixes.push(index) }
  }

  var kept = List<Link>(), rest = copy whole
  for _ in 0..most_rounds {
    fresh = heard(correlator, rest, earlier, stems).filter(link => not kept.has(link))
    if fresh.is_empty() { break }
    more = copy kept + fresh
    next = survey(correlator, sounds, mix, more)
    if not next.bits < rest.bits { break }
    kept = more
    rest = next
  }

  // In the order of the stems, the ramps are likeliest to be added up as the mixer added them.
  kept.sorted_by(link => link.track) + heard(correlator, whole, earlier, mixes)
}

// A link to each of the candidates that can be heard in what was surveyed.
fn heard(
  correlator: Correlator,
  target: Survey,
  earlier: [Survey],
  candidates: [Size],
) -> List<Link> {
  delays =
    parallel.map(candidates, track => correlator.delay(target.signature, earlier[track].signature))
  var links = List<Link>()
  for i, found in delays {
    if found is some(delay) { links.push(Link { track: candidates[i], delay }) }
  }

  links
}

fn survey(correlator: Correlator, sounds: [Sound], track: Sound, links: [Link]) -> Survey {
  var folds = correlator.empty_folds(), bits = 0.0
  for batch in track.blocks().chunks(batch_size) {
    parts = cores.map(batch, ((start, frames)) => {
      survey_block(track.channels(start, frames), sound.sources(sounds, links, start, frames))
    })

    for i, (emphasized, part_bits) in parts {
      folds.add(batch[i].0, emphasized)
      bits += part_bits
    }
  }

  Survey { signature: correlator.signature(folds, track.layout.frames), bits }
}

fn survey_block(channels: [List<i32>], sources: [Source]) -> (List<F32>, F64) {
  inputs = sources.flat_map(source => source.channels.map(samples => Row { samples }))
  var unexplained = List<List<i32>>(), bits = 0.0
  for samples in channels {
    rough = segment.rough_fit(Signals { rows: copy inputs + [Row { samples }] })
    unexplained.push(rough.missed)
    bits += rough.bits
  }

  (delay.emphasized(unexplained), bits)
}
