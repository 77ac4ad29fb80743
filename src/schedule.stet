// Deals out the blocks of an archive for unpacking. All the tracks advance side by side, each a
// little behind those that it draws on. So a source is still in the cache when it's read back, the
// cores seldom wait to write to one file, and the disk is as busy during the stems as during the
// mixes.

import ./archive { Catalog, Link, Place, block_frames }

pub data Job { track: Size, place: Place }

pub type Turn = restore(Job) | wait | stop

// `dealt` counts the blocks that have been handed out, and `running` has the first frames of those
// that haven't come back.
data Lane {
  frames: Size,
  frame_bytes: Int,
  links: List<Link>,
  places: List<Place>,
  dealt: Size = 0,
  running: List<Size> = [],
  unsynced_bytes: Int = 0,
}

// Only the first `whole` tracks are still wanted.
pub type Schedule { lanes: List<Lane>, whole: Size }

// Each sync has a cost of its own, so it waits for this much.
const least_sync_bytes = 4 << 20

pub fn Schedule.new(catalog: Catalog) -> Schedule {
  lanes = List.filled_by(catalog.tracks.size, index => {
    track = catalog.tracks[index]
    Lane {
      frames: track.frames,
      frame_bytes: track.format.frame_bytes(),
      links: track.links,
      places: catalog.places(index),
    }
  })

  Schedule { lanes, whole: catalog.tracks.size }
}

// Every frame before this one has been restored.
fn Lane.restored(self) -> Int { @running.min() else min(@dealt * block_frames, @frames) }

// Picks the track that's furthest behind, among those that the fewest cores are writing to.
pub fn Schedule.next(edit self) -> Turn {
  var best: Size? = none
  for index, lane in @lanes[..@whole] {
    if not @is_ready(lane) { continue }
    if best is some(other) and @lanes[other].urgency() >= lane.urgency() { continue }
    best = index
  }

  track = best else return if @is_over() { :stop } else { :wait }
  edit lane = @lanes[track]
  place = lane.places[lane.dealt]
  lane.dealt += 1
  lane.running.push(place.first_frame)
  :restore(Job { track, place })
}

fn Lane.urgency(self) -> (Int, Int) { (-@running.size, -@dealt) }

fn Schedule.is_ready(self, lane: Lane) -> Bool {
  place = lane.places.get(lane.dealt) else return false
  lane.links.all(link => {
    source = @lanes[link.track]
    min(place.first_frame + place.frames - link.delay, source.frames) <= source.restored()
  })
}

pub fn Schedule.finish(edit self, job: Job) {
  edit lane = @lanes[job.track]
  lane.running.retain(first_frame => first_frame != job.place.first_frame)
  lane.unsynced_bytes += job.place.frames * lane.frame_bytes
}

// A damaged track isn't finished, and nor is any after it.
pub fn Schedule.give_up_from(edit self, track: Size) { @whole = min(@whole, track) }

// Whether every block that's wanted has been handed out.
pub fn Schedule.is_over(self) -> Bool {
  @lanes[..@whole].all(lane => lane.dealt == lane.places.size)
}

// Returns the track that most needs a sync, which the caller is to make.
pub fn Schedule.take_unsynced(edit self) -> Size? {
  track = try @lanes[..@whole].find_max_by(lane => lane.unsynced_bytes)
  if @lanes[track].unsynced_bytes < least_sync_bytes { return none }
  @lanes[track].unsynced_bytes = 0
  track
}
