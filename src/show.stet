// Describes an archive: what each track costs, how each mix was found to be made, and its cuts.

import printf
import ./archive { Catalog, Clip, Delay, Track }
import ./channel { UnusedBits }
import ./damage { Damaged }
import ./decoder
import ./mixer { Ramp }
import ./pieces { Piece }
import ./refusal { Refusal }
import ./unpack { Archive }

// A ramp, with the frames and the channel of the track that it's in. `link` is none if it draws on
// that track's own previous channel.
data Use {
  channel: Size,
  start: Size,
  end: Size,
  link: Size?,
  source_channel: Int,
  ramp: Ramp,
  unused_bits: UnusedBits,
} where source_channel <= 1 << 56

spec fn Use.is_of(self, track: Track) -> Bool {
  if @link is some(number) { number < track.links.size }
}

pub fn show(packed: Archive, lists_ramps: Bool) {
  claim never panics

  catalog = packed.catalog
  for index, track in catalog.tracks {
    uses = uses_in(packed, index, with_remainders: false)
    print(track_line(track))
    for source in sources_of(track, uses) {
      for line in source_lines(catalog, track, source) { print(line) }
    }

    if lists_ramps {
      for use in uses {
        for clip in use.clips(track) { print(ramp_line(catalog, track, use, clip)) }
      }
    }
  }
}

// Divides a ramp at its link's cuts, and leaves out where the link has nothing to hear.
fn Use.clips(self, track: Track) -> List<Clip> {
  proved require @is_of(track)

  number = @link else return [Clip { start: @start, end: @end, delay: 0 }]
  track.links[number].clips(@start, @end).filter(clip => clip.delay != archive.unheard)
}

// Where some ramps, which are in any order, play other tracks.
fn parts_of(track: Track, uses: [Use]) -> List<Piece> {
  proved require uses.all(use => use.is_of(track))
  claim never panics
  claim every part in result { track.links.any(link => link.track == part.track) }

  // Each link's frames are only divided once, however many ramps play them.
  var parts = List<Piece>(), done = Map<Size, Size>()
  for use in uses.sorted_by(use => use.start) {
    number = use.link else continue
    start = max(use.start, done.get(number) else 0)
    if start >= use.end { continue }
    done[number] = use.end
    source = track.links[number].track
    for clip in (Use { ..use, start }).clips(track) {
      parts.push(Piece { start: clip.start, end: clip.end, track: source, delay: clip.delay })
    }
  }

  parts
}

// Lists the pieces of other tracks that are in a mix.
pub fn cuts(packed: Archive, name: Str) {
  claim never panics

  catalog = packed.catalog
  mix = catalog.tracks.find_where(track => track.name == name and track.role is :mix)
    else fail Refusal.no_mix(packed.name(), name)

  // The other tracks are only read to report any damage, as `show` would.
  var parts = List<Piece>()
  for index in 0..catalog.tracks.size {
    uses = uses_in(packed, index, with_remainders: index == mix)
    if index == mix { parts = parts_of(catalog.tracks[mix], uses) }
  }

  // A stretch may run on past its source's ends.
  heard = parts.filter_map(part => part.within(catalog.tracks[part.track].frames))
  for piece in pieces.joined(heard) {
    source = catalog.tracks[piece.track].name
    print("{piece.start} to {piece.end}: {source} from {piece.source_frame()}")
  }
}

// A name in an archive is somebody else's text.
fn print(line: Str) { Console.print(printf.replace_control_chars(line)) }

// Returns a track's ramps, in order of channel and then of time. Remainders count as more channels.
fn uses_in(packed: Archive, index: Size, with_remainders: Bool) -> List<Use> {
  require index < packed.catalog.tracks.size
  claim never panics
  claim if succeeds { result.all(use => use.is_of(packed.catalog.tracks[index])) }

  track = packed.catalog.tracks[index]
  origins = decoder.origins(packed.catalog.channel_counts(index))
  var uses = List<Use>()
  for place in packed.catalog.places(index) {
    stored = packed.stored_block(place) catch Damaged(_) { fail Refusal.damaged_track(track.name) }
    planes = decoder.parse(
      track.format, place.frames, origins.size, stored, with_remainders,
    ) catch _ {
      fail Refusal.damaged_track(track.name)
    }

    for channel, parsed in planes {
      for stretch in parsed.stretches {
        for ramp in stretch.ramps {
          origin = origins[ramp.input]
          uses.push(Use {
            channel,
            start: place.first_frame + stretch.span.start,
            end: place.first_frame + stretch.span.end,
            link: origin?.link,
            source_channel: origin?.channel else channel - 1,
            ramp,
            unused_bits: parsed.unused_bits,
          })
        }
      }
    }
  }

  uses.sorted_by(use => use.channel)
}

// How many of a track's samples draw on another track, and how many do at each delay.
data Source { track: Size, samples: F64 = 0.0, by_delay: Map<Delay, F64> = Map() }

fn sources_of(track: Track, uses: [Use]) -> List<Source> {
  proved require uses.all(use => use.is_of(track))
  claim never panics
  claim every source in result { track.links.any(link => link.track == source.track) }

  var sources = Map<Size, Source>()
  for channel in uses.chunks_by(use => use.channel) {
    var counted = Map<Size, Size>()
    for part in parts_of(track, channel).sorted_by(part => part.start) {
      edit source = sources.get_or_insert(part.track, Source { track: part.track })
      source.by_delay.get_or_insert(part.delay, 0.0) += F64(part.end - part.start)

      // In a crossfade, two delays share their frames.
      edit end = counted.get_or_insert(part.track, 0)
      source.samples += F64(max(part.end - max(part.start, end), 0))
      end = max(end, part.end)
    }
  }

  sources.values().sorted_by(source => source.track)
}

fn percent(part: F64, whole: Int) -> Text { "{(100.0 * part / F64(whole)).to_fixed(2)}%" }
fn seconds(track: Track, frames: Int) -> Text { (F64(frames) / F64(track.format.rate)).to_fixed(4) }

fn track_line(track: Track) -> Text {
  proved require track.layout().fits(), archive.stored_bytes(track.blocks) <= 1 << 56

  metadata = track.head.size + track.tail.size
  original = metadata + track.frames * track.format.frame_bytes()
  stored = metadata + track.stored_size()
  "{track.name}: {track.role}, {original.with_commas()} bytes stored in {stored.with_commas()} ({percent(F64(stored), original)})"
}

// The most delays of one track that each get a line.
const most_delay_lines = 8

fn source_lines(catalog: Catalog, track: Track, source: Source) -> List<Text> {
  require source.track < catalog.tracks.size, track.layout().fits()

  name = catalog.tracks[source.track].name
  all = track.frames * track.format.channels
  if source.by_delay.size > most_delay_lines {
    return ["  {name}, at {source.by_delay.size} delays, in {percent(source.samples, all)} of it"]
  }

  // The delays that are never cut keep the order of their links.
  uncut = track.links.filter(link => link.track == source.track and link.cuts.is_empty())
  source.by_delay.entry_list()
    .sorted_by(entry => uncut.find_where(link => link.delay == entry.key) else uncut.size)
    .map(entry => "  {name}, {timing(track, entry.key)}, in {percent(entry.value, all)} of it")
}

fn timing(track: Track, delay: Delay) -> Text {
  size = "{delay.abs().with_noun("frame")} ({seconds(track, delay.abs())} s)"
  if delay > 0 { "{size} late" } else if delay < 0 { "{size} early" } else { "in step" }
}

fn ramp_line(catalog: Catalog, track: Track, use: Use, clip: Clip) -> Text {
  proved require use.is_of(track), track.links.all(link => link.track < catalog.tracks.size)

  var source = "its own channel {use.source_channel + 1}", encoding = track.format.encoding
  if use.link is some(number) {
    other = catalog.tracks[track.links[number].track]
    source = "{other.name} channel {use.source_channel + 1} at delay {clip.delay}"
    encoding = other.format.encoding
  }

  // A stored gain also converts between bit depths, which a fader's doesn't.
  scale =
    1.0.ldexp(use.unused_bits + encoding.full_scale_bits - track.format.encoding.full_scale_bits)
  (first, last) = (scale * use.gain_at(clip.start), scale * use.gain_at(clip.end))
  gain = if use.ramp.change == 0 {
    first.to_fixed(4)
  } else {
    "{first.to_fixed(4)} to {last.to_fixed(4)}"
  }

  "    channel {use.channel + 1}, {seconds(track, clip.start)} to {seconds(track, clip.end)} s: {source}, gain {gain}"
}

fn Use.gain_at(self, frame: Int) -> F64 {
  @ramp.first_gain() + @ramp.gain_change() * ((F64(frame) - F64(@start)) / F64(@end - @start))
}
