// Reads an archive, and restores its tracks.

import cores
import crc
import io
import tasks
import ./archive { Catalog, NotAnArchive, Place, Track }
import ./damage { Damaged }
import ./decoder
import ./draft
import ./refusal { Refusal }
import ./schedule { Schedule }
import ./sound { Sound, read_known }

pub type Archive { file: io.File, pub readonly catalog: Catalog }

pub fn Archive.open(path: Path) -> Archive {
  file = io.open(path)
  catalog = archive.read_catalog(file.size(), (at, size) => read_known(file, at, size)) catch e {
    match e {
      NotAnArchive(_) => fail Refusal.not_an_archive(file.name)
      Damaged(_) => fail Refusal.damaged_catalog(file.name)
      io.Error(error) => fail error
    }
  }

  Archive { file, catalog }
}

pub fn Archive.stored_block(self, place: Place) -> List<u8> {
  stored = read_known(@file, place.offset, place.block.size)
  if crc.crc32(0, stored) != place.block.stored_crc { fail Damaged {} }
  stored
}

locked port Jobs = Schedule { next, finish, give_up_from, is_over, take_unsynced, whole_count }

// Up to this many blocks, there's too little to sync for it to be worth starting early.
const few_blocks = 16
const most_syncs = 8

// Each track appears whole or not at all.
pub fn Archive.unpack(self, destination: Path) {
  folder = io.Folder.open_or_create(destination)
  _lock = folder.lock()
  for track in @catalog.tracks {
    if folder.exists(track.name) { fail folder.error(track.name, :exists) }
  }

  // A mix reads its stems back from the drafts that they're being restored to.
  var drafts = List<Sound>(), published = 0
  {
    for track in @catalog.tracks {
      file = draft.create(folder.handle, track.name, folder.name_of(track.name))
      drafts.push(Sound { name: track.name, role: track.role, file, layout: track.layout() })
    }

    whole = @restore_tracks(drafts)
    _ = tasks.map(drafts[..whole], max_tasks: most_syncs, track => track.file.sync())
    for track in drafts[..whole] {
      draft.publish(track.file)
      published += 1
    }

    folder.sync()
    if whole < drafts.size { fail Refusal.damaged_track(drafts[whole].name) }
  } catch e {
    for track in drafts[published..] { draft.discard(track.file) }
    fail e
  }
}

// Returns how many tracks come before the first damaged one.
fn Archive.restore_tracks(self, drafts: [Sound]) -> Size {
  for i, track in @catalog.tracks {
    drafts[i].file.write_at(0, track.head)
    drafts[i].file.write_at(track.layout().offset_of(track.frames), track.tail)
  }

  blocks = @catalog.tracks.sum(track => track.blocks.size)
  workers = min(cores.count(), blocks).clamp(1, cores.most_threads)
  with Jobs = Schedule(@catalog) {
    cores.each(workers + Int(blocks > few_blocks), core => {
      if core < workers { @restore_blocks(drafts) } else { keep_syncing(drafts) }
    })

    Jobs.whole_count()
  }
}

fn Archive.restore_blocks(self, drafts: [Sound]) {
  loop {
    match Jobs.next() {
      :restore(job) => {
        @restore_block(job.track, job.place, drafts) catch Damaged(_) {
          Jobs.give_up_from(job.track)
        }

        Jobs.finish(job)
      }
      :wait => pause()
      :stop => return
    }
  }
}

// The disk is about as slow as the decoding, so it's kept busy from the start.
fn keep_syncing(drafts: [Sound]) {
  while not Jobs.is_over() {
    if Jobs.take_unsynced() is some(track) { drafts[track].file.sync() } else { pause() }
  }
}

// Only another core's failure cancels this one, and that's the failure that's reported.
fn pause() {
  if tasks.sleep(200us) is not :woke { fail io.Error { path: "", reason: :canceled } }
}

// Writes a block to its track's draft, and fails unless it has the checksum of what was packed.
fn Archive.restore_block(self, index: Size, place: Place, drafts: [Sound]) {
  track = @catalog.tracks[index]
  earlier = drafts[..index]
  stored = @stored_block(place)
  counts = track.links.map(link => Size(earlier[link.track].layout.format.channels))
  var room = List<u8>(), checksum = u32(0), offset = track.layout().offset_of(place.first_frame)
  decoder.restore(
    track.format,
    place.frames,
    counts,
    stored,
    (number, window, edit heard) => {
      link = track.links[number]
      first = place.first_frame + window.start - link.delay
      earlier[link.track].read(first, window.size(), edit heard, edit room)
    },
    bytes => {
      checksum = crc.crc32(checksum, bytes)
      drafts[index].file.write_at(offset, bytes)
      offset += bytes.size
    },
  )

  if checksum != place.block.sound_crc { fail Damaged {} }
}
