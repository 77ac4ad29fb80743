// Deals out the blocks of an archive for unpacking. All the tracks advance side by side, each a
// little behind those that it draws on. So a source is still in the cache when it's read back, the
// cores seldom wait to write to one file, and the disk is as busy during the stems as during the
// mixes.

import ./archive { Catalog, Link, Place, block_frames }

pub data Job { track: Size, place: Place }

pub type Turn = restore(Job) | wait | stop

// `dealt` counts the blocks that have been handed out, and `running` has the first frames of those
// that haven't come back. `finished` has the first frames of those that have.
type Lane {
  frames: Size,
  frame_bytes: Int,
  links: List<Link>,
  places: List<Place>,
  dealt: Size = 0,
  running: List<Size> = [],
  unsynced_bytes: Int = 0,
  finished: ProofOnly<List<Size>> = proof_only([]),
}
  claim archive.are_places_of(@places, @frames), @dealt <= @places.size
  claim every block in 0..@dealt {
    @running.has(block * block_frames) or @finished.has(block * block_frames)
  }

// Only the first `whole` tracks are still wanted.
pub type Schedule { lanes: List<Lane>, whole: Size }
  claim @whole <= @lanes.size
  claim every index, lane in @lanes { lane.links.all(link => link.track < index) }

  // What has to be restored never changes, and a block is only finished when `finish` says so.
  claim every pub method {
    @lanes.map(lane => (lane.frames, lane.links, lane.places))
      == (old @lanes).map(lane => (lane.frames, lane.links, lane.places))
  }

  claim every pub method except [finish] {
    @lanes.map(lane => lane.finished) == (old @lanes).map(lane => lane.finished)
  }
  claim every pub method except [next] {
    @lanes.map(lane => lane.dealt) == (old @lanes).map(lane => lane.dealt)
  }

  claim every pub method except [next, finish] {
    @lanes.map(lane => lane.running) == (old @lanes).map(lane => lane.running)
  }

// Each sync has a cost of its own, so it waits for this much.
const least_sync_bytes = 4 << 20

pub fn Schedule.new(catalog: Catalog) -> Schedule {
  proved require catalog.fits()
  claim result.whole == catalog.tracks.size and result.lanes.size == catalog.tracks.size
  claim every i, lane in result.lanes {
    lane.links == catalog.tracks[i].links
      and lane.frames == catalog.tracks[i].frames
      and lane.dealt == 0
      and lane.running == []
      and lane.finished == []
  }

  lanes = List.filled_by(catalog.tracks.size, index => {
    track = catalog.tracks[index]
    Lane {
      frames: track.frames,
      frame_bytes: track.format.frame_bytes(),
      links: track.links,
      places: catalog.places(index),
    }
  })

  Schedule { lanes, whole: catalog.tracks.size }
}

// Every frame before this one has been restored.
fn Lane.restored(self) -> Int {
  claim every frame in 0..min(result, @frames) { @has_finished(frame) }
  claim if @is_done() { result == @frames }

  restored = min(@running.min() else @frames, @dealt * block_frames)
  prove every frame in 0..restored { @has_finished(frame) } by {
    block = frame / block_frames
    prove block < @dealt and not @running.has(block * block_frames)
  }

  restored
}

spec fn Lane.has_finished(self, frame: Int) -> Bool {
  @finished.any(first => first == frame / block_frames * block_frames)
}

// Every frame of another track that the place hears has been restored.
spec fn Schedule.has_sources(self, lane: Lane, place: Place) -> Bool {
  every link in lane.links {
    @lanes.get(link.track) is some(source)
      and every frame in place.first_frame..place.first_frame + place.frames {
        heard = frame - link.delay_at(frame)
        if 0 <= heard < source.frames { source.has_finished(heard) }
      }
  }
}

spec fn Lane.is_done(self) -> Bool { @dealt == @places.size and @running.is_empty() }

// Picks the track that's furthest behind, among those that the fewest cores are writing to.
pub fn Schedule.next(edit self) -> Turn {
  // Each block is dealt once and in order, and only after all that it hears.
  claim if result is :restore(job) {
    job.track < old @whole
      and (old @lanes)[job.track].places.get((old @lanes)[job.track].dealt) == job.place
      and (old self).has_sources((old @lanes)[job.track], job.place)
  }

  claim every i in 0..@lanes.size {
    @lanes[i].dealt
      == (old @lanes)[i].dealt + if result is :restore(job) and job.track == i { 1 } else { 0 }
  }

  claim every i in 0..@lanes.size {
    @lanes[i].running
      == (old @lanes)[i].running
        + if result is :restore(job) and job.track == i { [job.place.first_frame] } else { [] }
  }

  // The cores never all wait for each other, and they only stop when every block has been dealt.
  claim if result is :wait { @lanes[..@whole].any(lane => not lane.running.is_empty()) }
  claim if result is :stop { @lanes[..@whole].all(lane => lane.dealt == lane.places.size) }

  var best: Size? = none
  for index, lane in @lanes[..@whole] {
    invariant if best is some(other) { other < index and @can_deal(@lanes[other]) }
    invariant if best is none and (every i in 0..@whole { @lanes[i].running.is_empty() }) {
      every i in 0..index { @lanes[i].dealt == @lanes[i].places.size }
    }

    if not @is_ready(lane) { continue }
    if best is some(other) and @lanes[other].urgency() >= lane.urgency() { continue }
    best = index
  }

  track = best else return if @is_over() { :stop } else { :wait }
  edit lane = @lanes[track]
  place = lane.places[lane.dealt]
  lane.dealt += 1
  lane.running.push(place.first_frame)
  :restore(Job { track, place })
}

fn Lane.urgency(self) -> (Int, Int) { (-@running.size, -@dealt) }

spec fn Schedule.can_deal(self, lane: Lane) -> Bool {
  lane.dealt < lane.places.size and @has_sources(lane, lane.places[lane.dealt])
}

fn Schedule.is_ready(self, lane: Lane) -> Bool {
  claim if result { @can_deal(lane) }
  claim result or lane.dealt == lane.places.size or any link in lane.links {
    not (@lanes.get(link.track) is some(source) and source.is_done())
  }

  place = lane.places.get(lane.dealt) else return false
  lane.links.all(link => {
    source = @lanes[link.track]
    restored = source.restored()
    link.clips(place.first_frame, place.first_frame + place.frames)
      .all(clip => min(clip.end - clip.delay, source.frames) <= restored)
  })
}

pub fn Schedule.finish(edit self, job: Job) {
  claim @lanes.size == old @lanes.size and every i in 0..@lanes.size {
    @lanes[i].finished
      == (old @lanes)[i].finished + if i == job.track { [job.place.first_frame] } else { [] }
  }

  claim every i in 0..@lanes.size {
    @lanes[i].running
      == (old @lanes)[i].running.filter(first => i != job.track or first != job.place.first_frame)
  }

  edit lane = @lanes[job.track]
  lane.running.retain(first_frame => first_frame != job.place.first_frame)
  lane.unsynced_bytes += job.place.frames * lane.frame_bytes
  lane.finished = proof_only(lane.finished + [job.place.first_frame])
}

// A damaged track isn't finished, and nor is any after it.
pub fn Schedule.give_up_from(edit self, track: Size) { @whole = min(@whole, track) }

// Whether every block that's wanted has been handed out.
pub fn Schedule.is_over(self) -> Bool {
  @lanes[..@whole].all(lane => lane.dealt == lane.places.size)
}

// Returns the track that most needs a sync, which the caller is to make.
pub fn Schedule.take_unsynced(edit self) -> Size? {
  track = try @lanes[..@whole].find_max_by(lane => lane.unsynced_bytes)
  if @lanes[track].unsynced_bytes < least_sync_bytes { return none }
  @lanes[track].unsynced_bytes = 0
  track
}
