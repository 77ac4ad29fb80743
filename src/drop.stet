// Writes a copy of an archive without one of its mixes. No sound is decoded or coded again.

import cores
import crc
import io
import tasks
import ./archive { Catalog, Link, Place, Track }
import ./damage { Damaged }
import ./decoder
import ./draft
import ./pack
import ./refusal { Refusal }
import ./relink
import ./unpack { Archive }

// No part of the new archive appears until all of it has been written.
pub fn drop(source: Path, name: Str, destination: Path) {
  claim before draft.publish(_) { pack.read_back returned _ }
  claim if succeeds { draft.publish returned _ }

  packed = Archive.open(source)
  mix = packed.mix_named(name)
  if packed.catalog.tracks.size == 1 { fail Refusal.only_track(packed.name(), name) }
  if io.exists(destination) { fail io.error(destination, :exists) }
  if draft.is_draft(source) { fail Refusal.draft_archive(packed.name()) }
  draft.save_new(destination, out => {
    out.write_at(0, archive.signature)
    catalog = copy_others(packed, mix, out)
    out.add(catalog.ending())
    _ = tasks.all(() => pack.read_back(out, catalog), () => out.sync())
  })
}

// Every track is read, even the mix, so that any damage is reported as `show` would report it.
fn copy_others(packed: Archive, mix: Size, out: io.File) -> Catalog {
  var catalog = copy packed.catalog, needing = List<Text>()
  for index, track in packed.catalog.tracks {
    // What's been written goes to the disk while a large track is copied.
    (copied, _) = tasks.all(
      () => copy_track(packed, index, mix, out),
      () => if track.stored_size() >= pack.least_sync_bytes { out.sync() },
    ) catch Damaged(_) {
      fail Refusal.damaged_track(track.name)
    }

    if copied.needs_mix { needing.push(track.name) }
    for i, checksum in copied.checksums { catalog.tracks[index].blocks[i].stored_crc = checksum }
  }

  if not needing.is_empty() { fail Refusal.needed_mix(catalog.tracks[mix].name, needing) }
  without(catalog, mix)
}

// The checksums of the blocks that were written, and whether any was left out for using the mix.
data Copied { checksums: List<u32> = [], needs_mix: Bool = false }

fn copy_track(packed: Archive, index: Size, mix: Size, out: io.File) -> Copied {
  track = packed.catalog.tracks[index]
  origins = decoder.origins(packed.catalog.channel_counts(index))
  numbers = relink.numbers_without(mix, track.links, origins)
  cores.fold(
    packed.catalog.places(index),
    :in_order,
    Copied {},
    place => new_block(packed, track, place, numbers),
    (edit copied, take block) => match block {
      some((stored, checksum)) => if index != mix {
        out.add(stored)
        copied.checksums.push(checksum)
      }
      none => copied.needs_mix = true
    },
  )
}

// A block as the new archive has it, and its checksum. It's none if a ramp uses the mix. A link
// alone doesn't say so, since packing keeps those that turned out to be of no use.
fn new_block(packed: Archive, track: Track, place: Place, numbers: [Size?]) -> (List<u8>, u32)? {
  stored = packed.stored_block(place)
  if numbers.has(none) {
    relinked = try relink.renumbered(track.format, place.frames, numbers, stored)
    checksum = crc.crc32(0, relinked)
    return (relinked, checksum)
  }

  _ = decoder.parse(track.format, place.frames, numbers.size, stored)
  (stored, place.block.stored_crc)
}

// The tracks after the mix each move up by one, and so do the links to them.
fn without(catalog: Catalog, mix: Size) -> Catalog {
  require mix < catalog.tracks.size
  claim result.tracks.size == catalog.tracks.size - 1
  claim every i, track in result.tracks {
    was = catalog.tracks[if i < mix { i } else { i + 1 }]
    track == Track { ..was, links: track.links }
  }

  // Each of the other links stays, in order, and still leads to the track that it did.
  claim every i, track in result.tracks {
    kept = catalog.tracks[if i < mix { i } else { i + 1 }].links.filter(link => link.track != mix)
    track.links.size == kept.size and every j, link in track.links {
      link == Link { ..kept[j], track: link.track }
        and result.tracks[link.track].name == catalog.tracks[kept[j].track].name
    }
  }

  others = catalog.tracks[..mix] + catalog.tracks[mix + 1..]
  Catalog { tracks: others.map(track => Track { ..track, links: links_without(track.links, mix) }) }
}

fn links_without(links: [Link], mix: Size) -> List<Link> {
  links
    .filter(link => link.track != mix)
    .map(link => Link { ..link, track: if link.track > mix { link.track - 1 } else { link.track } })
}
