// Describes an archive: what each track costs, how each mix was found to be made, and its cuts.

import printf
import ./archive { Catalog, Clip, Delay, Link, Track }
import ./channel { UnusedBits }
import ./damage { Damaged }
import ./decoder
import ./mixer { Ramp }
import ./pieces { Piece }
import ./refusal { Refusal }
import ./unpack { Archive }

// A ramp, with the frames and the channel of the track that it's in. `link` is none if it draws on
// that track's own previous channel.
data Use {
  channel: Size,
  start: Size,
  end: Size,
  link: Size?,
  source_channel: Int,
  ramp: Ramp,
  unused_bits: UnusedBits,
} where source_channel <= 1 << 56

spec fn Use.is_of(self, track: Track) -> Bool {
  if @link is some(number) { number < track.links.size }
}

pub fn show(packed: Archive, lists_ramps: Bool) {
  claim never panics

  catalog = packed.catalog
  for index, track in catalog.tracks {
    uses = uses_in(packed, index, with_remainders: false)
    print(track_line(track))
    for source in sources_of(track, uses) {
      for line in source_lines(catalog, track, source) { print(line) }
    }

    if lists_ramps {
      for use in uses {
        for clip in use.clips(track) { print(ramp_line(catalog, track, use, clip)) }
      }
    }
  }
}

// Divides some frames at a link's cuts, and leaves out where it has nothing to hear.
fn heard_clips(link: Link, start: Size, end: Size) -> List<Clip> {
  link.clips(start, end).filter(clip => clip.delay != archive.unheard)
}

fn Use.clips(self, track: Track) -> List<Clip> {
  proved require @is_of(track)

  number = @link else return [Clip { start: @start, end: @end, delay: 0 }]
  heard_clips(track.links[number], @start, @end)
}

// Some piece has this frame, and names the track and the frame that a link hears then.
spec fn is_listed(all: [Piece], link: Link, frame: Int) -> Bool {
  all.any(piece => {
    piece.start <= frame < piece.end
      and piece.track == link.track
      and piece.source_frame() + (frame - piece.start) == frame - link.delay_at(frame)
  })
}

spec fn are_listed(all: [Piece], link: Link, start: Int, end: Int) -> Bool {
  every frame in start..end {
    link.delay_at(frame) == archive.unheard or is_listed(all, link, frame)
  }
}

// Where some ramps, which are in any order, play other tracks.
fn parts_of(track: Track, uses: [Use]) -> List<Piece> {
  proved require uses.all(use => use.is_of(track))
  claim never panics
  claim every part in result { track.links.any(link => link.track == part.track) }
  claim every use in uses {
    if use.link is some(number) { are_listed(result, track.links[number], use.start, use.end) }
  }

  // Each link's frames are only divided once, however many ramps play them.
  sorted = uses.sorted_by(use => use.start)
  var parts = List<Piece>(), done = Map<Size, Size>()
  for i, use in sorted {
    invariant every earlier in sorted[..i] {
      if earlier.link is some(number) {
        are_listed(parts, track.links[number], earlier.start, earlier.end)
      }
    }

    invariant every number: Size {
      if done.get(number) is some(end) {
        sorted[..i].any(earlier => earlier.link == number and earlier.end == end)
      }
    }

    number = use.link else continue
    start = max(use.start, done.get(number) else 0)
    if start >= use.end { continue }
    done[number] = use.end
    parts.append(parts_heard(track.links[number], start, use.end))
  }

  parts
}

fn parts_heard(link: Link, start: Size, end: Size) -> List<Piece> {
  claim never panics
  claim result.all(part => part.track == link.track), are_listed(result, link, start, end)

  heard_clips(link, start, end)
    .map(clip => Piece { start: clip.start, end: clip.end, track: link.track, delay: clip.delay })
}

// The list is true: wherever a ramp plays a frame of another track, a piece says so.
fn pieces_of(catalog: Catalog, track: Track, uses: [Use]) -> List<Piece> {
  proved require uses.all(use => use.is_of(track))
  proved require track.links.all(link => link.track < catalog.tracks.size)
  claim never panics
  claim result.all(piece => piece.track < catalog.tracks.size)
  claim every use in uses, frame in use.start..use.end {
    if use.link is some(number) {
      link = track.links[number]
      if 0 <= frame - link.delay_at(frame) < catalog.tracks[link.track].frames {
        is_listed(result, link, frame)
      }
    }
  }

  // A stretch may run on past its source's ends.
  parts = parts_of(track, uses)
  heard = parts.filter_map(part => part.within(catalog.tracks[part.track].frames))
  pieces.joined(heard)
}

// Lists the pieces of other tracks that are in a mix.
pub fn cuts(packed: Archive, name: Str) {
  claim never panics

  catalog = packed.catalog
  mix = packed.mix_named(name)

  // The other tracks are only read to report any damage, as `show` would.
  var listed = List<Piece>()
  for index, track in catalog.tracks {
    uses = uses_in(packed, index, with_remainders: index == mix)
    if index == mix { listed = pieces_of(catalog, track, uses) }
  }

  for piece in listed {
    source = catalog.tracks[piece.track].name
    print("{piece.start} to {piece.end}: {source} from {piece.source_frame()}")
  }
}

// A name in an archive is somebody else's text.
fn print(line: Str) { Console.print(printf.replace_control_chars(line)) }

// Returns a track's ramps, in order of channel and then of time. Remainders count as more channels.
fn uses_in(packed: Archive, index: Size, with_remainders: Bool) -> List<Use> {
  require index < packed.catalog.tracks.size
  claim never panics
  claim if succeeds { result.all(use => use.is_of(packed.catalog.tracks[index])) }

  track = packed.catalog.tracks[index]
  origins = decoder.origins(packed.catalog.channel_counts(index))
  var uses = List<Use>()
  for place in packed.catalog.places(index) {
    stored = packed.stored_block(place) catch Damaged(_) { fail Refusal.damaged_track(track.name) }
    planes = decoder.parse(
      track.format, place.frames, origins.size, stored, with_remainders,
    ) catch _ {
      fail Refusal.damaged_track(track.name)
    }

    for channel, parsed in planes {
      for stretch in parsed.stretches {
        for ramp in stretch.ramps {
          origin = origins[ramp.input]
          uses.push(Use {
            channel,
            start: place.first_frame + stretch.span.start,
            end: place.first_frame + stretch.span.end,
            link: origin?.link,
            source_channel: origin?.channel else channel - 1,
            ramp,
            unused_bits: parsed.unused_bits,
          })
        }
      }
    }
  }

  uses.sorted_by(use => use.channel)
}

// How many of a track's samples draw on another track, and how many do at each delay.
data Source { track: Size, samples: F64 = 0.0, by_delay: Map<Delay, F64> = Map() }

fn sources_of(track: Track, uses: [Use]) -> List<Source> {
  proved require uses.all(use => use.is_of(track))
  claim never panics
  claim every source in result { track.links.any(link => link.track == source.track) }

  var sources = Map<Size, Source>()
  for channel in uses.chunks_by(use => use.channel) {
    var counted = Map<Size, Size>()
    for part in parts_of(track, channel).sorted_by(part => part.start) {
      edit source = sources.get_or_insert(part.track, Source { track: part.track })
      source.by_delay.get_or_insert(part.delay, 0.0) += F64(part.end - part.start)

      // In a crossfade, two delays share their frames.
      edit end = counted.get_or_insert(part.track, 0)
      source.samples += F64(max(part.end - max(part.start, end), 0))
      end = max(end, part.end)
    }
  }

  sources.values().sorted_by(source => source.track)
}

fn percent(part: F64, whole: Int) -> Text { "{(100.0 * part / F64(whole)).to_fixed(2)}%" }
fn seconds(track: Track, frames: Int) -> Text { (F64(frames) / F64(track.format.rate)).to_fixed(4) }

fn track_line(track: Track) -> Text {
  proved require track.layout().fits(), archive.stored_bytes(track.blocks) <= 1 << 56

  metadata = track.head.size + track.tail.size
  original = metadata + track.frames * track.format.frame_bytes()
  stored = metadata + track.stored_size()
  "{track.name}: {track.role}, {original.with_commas()} bytes stored in {stored.with_commas()} ({percent(F64(stored), original)})"
}

// The most delays of one track that each get a line.
const most_delay_lines = 8

fn source_lines(catalog: Catalog, track: Track, source: Source) -> List<Text> {
  require source.track < catalog.tracks.size, track.layout().fits()

  name = catalog.tracks[source.track].name
  all = track.frames * track.format.channels
  if source.by_delay.size > most_delay_lines {
    return ["  {name}, at {source.by_delay.size} delays, in {percent(source.samples, all)} of it"]
  }

  // The delays that are never cut keep the order of their links.
  uncut = track.links.filter(link => link.track == source.track and link.cuts.is_empty())
  source.by_delay.entry_list()
    .sorted_by(entry => uncut.find_where(link => link.delay == entry.key) else uncut.size)
    .map(entry => "  {name}, {timing(track, entry.key)}, in {percent(entry.value, all)} of it")
}

fn timing(track: Track, delay: Delay) -> Text {
  size = "{delay.abs().with_noun("frame")} ({seconds(track, delay.abs())} s)"
  if delay > 0 { "{size} late" } else if delay < 0 { "{size} early" } else { "in step" }
}

fn ramp_line(catalog: Catalog, track: Track, use: Use, clip: Clip) -> Text {
  proved require use.is_of(track), track.links.all(link => link.track < catalog.tracks.size)

  var source = "its own channel {use.source_channel + 1}", encoding = track.format.encoding
  if use.link is some(number) {
    other = catalog.tracks[track.links[number].track]
    source = "{other.name} channel {use.source_channel + 1} at delay {clip.delay}"
    encoding = other.format.encoding
  }

  // A stored gain also converts between bit depths, which a fader's doesn't.
  scale =
    1.0.ldexp(use.unused_bits + encoding.full_scale_bits - track.format.encoding.full_scale_bits)
  (first, last) = (scale * use.gain_at(clip.start), scale * use.gain_at(clip.end))
  gain = if use.ramp.change == 0 {
    first.to_fixed(4)
  } else {
    "{first.to_fixed(4)} to {last.to_fixed(4)}"
  }

  "    channel {use.channel + 1}, {seconds(track, clip.start)} to {seconds(track, clip.end)} s: {source}, gain {gain}"
}

fn Use.gain_at(self, frame: Int) -> F64 {
  @ramp.first_gain() + @ramp.gain_change() * ((F64(frame) - F64(@start)) / F64(@end - @start))
}
