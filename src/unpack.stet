// Reads an archive, and restores its tracks.

import cores
import crc
import io
import tasks
import ./archive { Catalog, NotAnArchive, Place, Track }
import ./damage { Damaged }
import ./decoder
import ./draft
import ./receipt { Pile, Receipt }
import ./refusal { Refusal }
import ./schedule { Job, Schedule }
import ./sound { Sound, read_known }

pub type Archive { file: io.File, pub readonly catalog: Catalog }
  claim @catalog.fits(), @catalog.is_within_limits()

pub fn Archive.open(path: Path) -> Archive {
  claim never panics

  file = io.open(path)
  catalog = catalog_in(file)
  Archive { file, catalog }
}

pub fn catalog_in(file: io.File) -> Catalog {
  claim if succeeds { result.fits() and result.is_within_limits() }

  archive.read_catalog(file.size(), (at, size) => read_known(file, at, size)) catch e {
    match e {
      NotAnArchive(_) => fail Refusal.not_an_archive(file.name)
      Damaged(_) => fail Refusal.damaged_catalog(file.name)
      io.Error(error) => fail error
    }
  }
}

pub fn Archive.name(self) -> Str { @file.name }

pub fn Archive.mix_named(self, name: Str) -> Size {
  @catalog.tracks.find_where(track => track.name == name and track.role is :mix)
    else fail Refusal.no_mix(@name(), name)
}

pub fn Archive.stored_block(self, place: Place) -> List<u8> { block_in(@file, place) }

pub fn block_in(file: io.File, place: Place) -> List<u8> {
  claim if succeeds { crc.crc32_of(0, result) == place.block.stored_crc }

  stored = read_known(file, place.offset, place.block.size)
  if crc.crc32(0, stored) != place.block.stored_crc { fail Damaged {} }
  stored
}

locked port Jobs = Schedule { next, finish, give_up_from, is_over, take_unsynced }
locked port Receipts = Pile { add, take_all }

// Up to this many blocks, there's too little to sync for it to be worth starting early.
const few_blocks = 16
const most_syncs = 8

// Each track appears whole or not at all.
pub fn Archive.unpack(self, destination: Path) {
  claim never panics except [not_dealt, Schedule.finish]
  claim never uses draft.publish except [Archive.name_track]
  claim never uses io.File.write_at except [Receipt.write, write_metadata]
  claim if succeeds { Archive.name_track.calls.size == @catalog.tracks.size }

  folder = io.Folder.open_or_create(destination)
  _lock = folder.lock()
  for track in @catalog.tracks {
    if folder.exists(track.name) { fail folder.error(track.name, :exists) }
  }

  // A mix reads its stems back from the drafts that they're being restored to.
  var drafts = List<Sound>(), published = 0
  {
    for track in @catalog.tracks {
      file = draft.create(folder.handle, track.name, folder.name_of(track.name))
      drafts.push(Sound { name: track.name, role: track.role, file, layout: track.layout() })
    }

    receipts = @restore_tracks(drafts)
    whole = receipt.whole_count(@catalog, receipts)
    _ = tasks.map(drafts[..whole], max_tasks: most_syncs, track => track.file.sync())
    for index in 0..whole {
      @name_track(index, drafts, receipts)
      published += 1
    }

    folder.sync()
    if whole < drafts.size { fail Refusal.damaged_track(drafts[whole].name) }
  } catch e {
    for track in drafts[published..] { draft.discard(track.file) }
    fail e
  }
}

// A track gets its name only after all of its blocks were restored and checked.
fn Archive.name_track(self, index: Size, drafts: [Sound], _receipts: [Receipt]) {
  proved require receipt.is_whole(@catalog, index, _receipts)
  claim if succeeds { draft.publish returned _ }
  claim before draft.publish(file) {
    index < drafts.size and file.handle == drafts[index].file.handle
  }

  draft.publish(drafts[index].file)
}

// Writes what comes before and after a track's samples.
fn write_metadata(track: Track, file: io.File) {
  require track.layout().fits()

  file.write_at(0, track.head)
  file.write_at(track.layout().offset_of(track.frames), track.tail)
}

spec fn Archive.has_drafts(self, drafts: [Sound]) -> Bool {
  drafts.size == @catalog.tracks.size
    and every i, track in @catalog.tracks { drafts[i].layout == track.layout() }
}

// Returns a receipt for each block that was restored.
fn Archive.restore_tracks(self, drafts: [Sound]) -> List<Receipt> {
  proved require @has_drafts(drafts)

  for i, track in @catalog.tracks { write_metadata(track, drafts[i].file) }
  blocks = @catalog.tracks.sum(track => i128(track.blocks.size))
  workers = Int(min(i128(cores.count()), blocks)).clamp(1, cores.most_threads)
  with Jobs = Schedule(@catalog), Receipts = Pile() {
    cores.each(workers + Int(blocks > few_blocks), core => {
      if core < workers { @restore_blocks(drafts) } else { keep_syncing(drafts) }
    })

    Receipts.take_all()
  }
}

fn Archive.restore_blocks(self, drafts: [Sound]) {
  proved require @has_drafts(drafts)
  claim before Jobs.finish(job) {
    last Archive.restore_block(_, track, place) returned _
      and track == job.track
      and place == job.place
  }

  loop {
    match Jobs.next() {
      :restore(job) => {
        if not @has_block(job) { not_dealt() }
        written = @restore_block(job.track, job.place, drafts) catch Damaged(_) {
          Jobs.give_up_from(job.track)
          continue
        }

        Receipts.add(written)
        Jobs.finish(job)
      }
      :wait => pause()
      :stop => return
    }
  }
}

fn Archive.has_block(self, job: Job) -> Bool {
  @catalog.tracks.get(job.track) is some(track)
    and job.place.first_frame + job.place.frames <= track.frames
}

// The schedule is proved to deal only the catalog's blocks, but a proof can't follow them through
// its lock.
fn not_dealt() -> never { panic("the schedule deals only this archive's blocks") }

// The disk is about as slow as the decoding, so it's kept busy from the start.
fn keep_syncing(drafts: [Sound]) {
  while not Jobs.is_over() {
    if Jobs.take_unsynced() is some(track) {
      (drafts.get(track) else not_dealt()).file.sync()
    } else {
      pause()
    }
  }
}

// Only another core's failure cancels this one, and that's the failure that's reported.
fn pause() {
  if tasks.sleep(200us) is not :woke { fail io.Error { path: "", reason: :canceled } }
}

// Writes a block to its track's draft, and fails unless it has the checksum of what was packed.
fn Archive.restore_block(self, index: Size, place: Place, drafts: [Sound]) -> Receipt {
  proved require @has_drafts(drafts), index < drafts.size
  proved require place.first_frame + place.frames <= @catalog.tracks[index].frames
  claim never panics
  claim if succeeds {
    result.track == index and crc.crc32_of(0, result.bytes) == place.block.sound_crc
  }

  track = @catalog.tracks[index]
  stored = @stored_block(place)
  counts = @catalog.channel_counts(index)
  are_floats = track.links.map(
    link => track.hears_floats and drafts[link.track].layout.format.encoding.is_float
  )
  var room = List<u8>(), written = Receipt(index, track.layout().offset_of(place.first_frame))
  decoder.restore(
    track.format,
    place.frames,
    counts,
    are_floats,
    stored,
    (number, window, edit heard) => {
      link = track.links[number]
      first = place.first_frame + window.start
      drafts[link.track].read_through(
        link,
        first,
        window.size(),
        edit heard,
        edit room,
        track.hears_floats,
      )
    },
    (frame, bytes) => {
      invariant written.size <= frame * track.format.frame_bytes()

      written.write(drafts, bytes)
    },
  )

  if written.checksum != place.block.sound_crc { fail Damaged {} }
  written
}
