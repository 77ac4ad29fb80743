// Describes an archive: what each track costs, how each mix was found to be made, and its cuts.

import printf
import ./archive { Catalog, Link, Track }
import ./channel { UnusedBits }
import ./damage { Damaged }
import ./decoder
import ./mixer { Ramp }
import ./pieces { Piece }
import ./refusal { Refusal }
import ./unpack { Archive }

// A ramp, with the frames and the channel of the track that it's in. `link` is none if it draws on
// that track's own previous channel.
data Use {
  channel: Size,
  start: Size,
  end: Size,
  link: Size?,
  source_channel: Int,
  ramp: Ramp,
  unused_bits: UnusedBits,
} where source_channel <= 1 << 56

spec fn Use.is_of(self, track: Track) -> Bool {
  if @link is some(number) { number < track.links.size }
}

pub fn show(packed: Archive, lists_ramps: Bool) {
  claim never panics

  catalog = packed.catalog
  for index, track in catalog.tracks {
    uses = uses_in(packed, index, with_remainders: false)
    print(track_line(track))
    for number, link in track.links {
      samples = samples_covered(uses.filter(use => use.link == number))
      if samples > 0.0 { print(link_line(catalog, track, link, samples)) }
    }

    if lists_ramps {
      for use in uses { print(ramp_line(catalog, track, use)) }
    }
  }
}

// Lists the pieces of other tracks that are in a mix.
pub fn cuts(packed: Archive, name: Str) {
  claim never panics

  catalog = packed.catalog
  mix = catalog.tracks.find_where(track => track.name == name and track.role is :mix)
    else fail Refusal.no_mix(packed.name(), name)

  // The other tracks are only read to report any damage, as `show` would.
  var parts = List<Piece>()
  for index in 0..catalog.tracks.size {
    uses = uses_in(packed, index, with_remainders: index == mix)
    if index == mix { parts = parts_heard(catalog, catalog.tracks[mix], uses) }
  }

  for piece in pieces.joined(parts) {
    source = catalog.tracks[piece.track].name
    print("{piece.start} to {piece.end}: {source} from {piece.source_frame()}")
  }
}

// What the ramps play of other tracks. A stretch may run on past a track's ends.
fn parts_heard(catalog: Catalog, mix: Track, uses: [Use]) -> List<Piece> {
  uses.filter_map(use => {
    link = mix.links[try use.link]
    start = max(use.start, link.delay)
    end = min(use.end, link.delay + catalog.tracks[link.track].frames)
    if start < end { Piece { start, end, track: link.track, delay: link.delay } } else { none }
  })
}

// A name in an archive is somebody else's text.
fn print(line: Str) { Console.print(printf.replace_control_chars(line)) }

// Returns a track's ramps, in order of channel and then of time. Remainders count as more channels.
fn uses_in(packed: Archive, index: Size, with_remainders: Bool) -> List<Use> {
  require index < packed.catalog.tracks.size
  claim never panics
  claim if succeeds { result.all(use => use.is_of(packed.catalog.tracks[index])) }

  track = packed.catalog.tracks[index]
  origins = decoder.origins(packed.catalog.channel_counts(index))
  var uses = List<Use>()
  for place in packed.catalog.places(index) {
    stored = packed.stored_block(place) catch Damaged(_) { fail Refusal.damaged_track(track.name) }
    planes = decoder.parse(
      track.format, place.frames, origins.size, stored, with_remainders,
    ) catch _ {
      fail Refusal.damaged_track(track.name)
    }

    for channel, parsed in planes {
      for stretch in parsed.stretches {
        for ramp in stretch.ramps {
          origin = origins[ramp.input]
          uses.push(Use {
            channel,
            start: place.first_frame + stretch.span.start,
            end: place.first_frame + stretch.span.end,
            link: origin?.link,
            source_channel: origin?.channel else channel - 1,
            ramp,
            unused_bits: parsed.unused_bits,
          })
        }
      }
    }
  }

  uses.sorted_by(use => use.channel)
}

// A stretch counts once, however many channels of the source it uses.
fn samples_covered(uses: [Use]) -> F64 {
  var spans = uses.map(use => (use.channel, use.start, use.end))
  spans.dedup()
  spans.sum(((_, start, end)) => F64(end - start))
}

fn percent(part: F64, whole: Int) -> Text { "{(100.0 * part / F64(whole)).to_fixed(2)}%" }
fn seconds(track: Track, frames: Int) -> Text { (F64(frames) / F64(track.format.rate)).to_fixed(4) }

fn track_line(track: Track) -> Text {
  proved require track.layout().fits(), archive.stored_bytes(track.blocks) <= 1 << 56

  metadata = track.head.size + track.tail.size
  original = metadata + track.frames * track.format.frame_bytes()
  stored = metadata + track.stored_size()
  "{track.name}: {track.role}, {original.with_commas()} bytes stored in {stored.with_commas()} ({percent(F64(stored), original)})"
}

fn link_line(catalog: Catalog, track: Track, link: Link, samples: F64) -> Text {
  require link.track < catalog.tracks.size, track.layout().fits()

  size = "{link.delay.abs().with_noun("frame")} ({seconds(track, link.delay.abs())} s)"
  timing = if link.delay > 0 {
    "{size} late"
  } else if link.delay < 0 {
    "{size} early"
  } else {
    "in step"
  }

  share = percent(samples, track.frames * track.format.channels)
  "  {catalog.tracks[link.track].name}, {timing}, in {share} of it"
}

fn ramp_line(catalog: Catalog, track: Track, use: Use) -> Text {
  proved require use.is_of(track), track.links.all(link => link.track < catalog.tracks.size)

  var source = "its own channel {use.source_channel + 1}", encoding = track.format.encoding
  if use.link is some(number) {
    link = track.links[number]
    source =
      "{catalog.tracks[link.track].name} channel {use.source_channel + 1} at delay {link.delay}"
    encoding = catalog.tracks[link.track].format.encoding
  }

  // A stored gain also converts between bit depths, which a fader's doesn't.
  scale =
    1.0.ldexp(use.unused_bits + encoding.full_scale_bits - track.format.encoding.full_scale_bits)
  first = scale * use.ramp.first_gain()
  last = first + scale * use.ramp.gain_change()
  gain = if use.ramp.change == 0 {
    first.to_fixed(4)
  } else {
    "{first.to_fixed(4)} to {last.to_fixed(4)}"
  }

  "    channel {use.channel + 1}, {seconds(track, use.start)} to {seconds(track, use.end)} s: {source}, gain {gain}"
}
