// Writes a copy of an archive without one of its mixes. No sound is decoded or coded again.

import cores
import io
import ./archive { Catalog, Link, Place, Track }
import ./damage { Damaged }
import ./decoder
import ./draft
import ./pack
import ./refusal { Refusal }
import ./unpack { Archive }

// No part of the new archive appears until all of it has been written.
pub fn drop(packed: Archive, name: Str, destination: Path) {
  mix = packed.mix_named(name)
  if packed.catalog.tracks.size == 1 { fail Refusal.only_track(packed.name(), name) }
  if io.exists(destination) { fail io.error(destination, :exists) }
  draft.save_new(destination, out => {
    out.write_at(0, archive.signature)
    catalog = copy_others(packed, mix, out)
    out.add(catalog.ending())
    pack.read_back(out, catalog)
  })
}

// Every track is read, even the mix, so that any damage is reported as `show` would report it.
fn copy_others(packed: Archive, mix: Size, out: io.File) -> Catalog {
  var needing = List<Text>()
  for index, track in packed.catalog.tracks {
    copy_track(packed, index, mix, out) catch Damaged(_) { fail Refusal.damaged_track(track.name) }
    if track.links.any(link => link.track == mix) { needing.push(track.name) }
  }

  if not needing.is_empty() {
    fail Refusal.needed_mix(packed.catalog.tracks[mix].name, needing)
  }

  without(packed.catalog, mix)
}

fn copy_track(packed: Archive, index: Size, mix: Size, out: io.File) {
  format = packed.catalog.tracks[index].format
  inputs = decoder.origins(packed.catalog.channel_counts(index)).size
  cores.fold(
    packed.catalog.places(index),
    :in_order,
    (),
    place => {
      stored = packed.stored_block(place)
      _ = decoder.parse(format, place.frames, inputs, stored)
      stored
    },
    (edit _, take stored) => if index != mix { out.add(stored) },
  )
}

// The tracks after the mix each move up by one, and so do the links to them.
fn without(catalog: Catalog, mix: Size) -> Catalog {
  others = catalog.tracks[..mix] + catalog.tracks[mix + 1..]
  Catalog { tracks: others.map(track => Track { ..track, links: links_without(track.links, mix) }) }
}

fn links_without(links: [Link], mix: Size) -> List<Link> {
  links
    .filter(link => link.track != mix)
    .map(link => Link { ..link, track: if link.track > mix { link.track - 1 } else { link.track } })
}
