import ./archive { Block, Cut, Link, Track }
import ./wav

data AnyTrack { quarter_blocks: u8, links: List<(u8, i8, List<i8>)> }

fn delay_of(drawn: i8) -> archive.Delay { Int(drawn) / 4 * block_frames / 4 + drawn % 2 }

fn catalog_of(shapes: [AnyTrack]) -> Catalog {
  var tracks = List<Track>()
  for index, shape in shapes {
    frames = Int(shape.quarter_blocks) % 40 * block_frames / 4
    tracks.push(Track {
      name: "{index}.wav",
      role: :mix,
      format: wav.Format { encoding: :pcm8, channels: 1, rate: 48_000 },
      frames,
      head: [],
      tail: [],
      links: shape.links.first_items(min(index, 2)).map(((track, delay, later)) => {
        cuts = List.filled_by(later.size, i => Cut {
          frame: (i + 1) * block_frames / 3,
          delay: delay_of(later[i]),
        })

        Link { track: Int(track) % index, delay: delay_of(delay), cuts }
      }),
      blocks: List.filled(frames.ceil_div(block_frames), Block {
        size: 1,
        stored_crc: 0,
        sound_crc: 0,
      }),
    })
  }

  Catalog { tracks }
}

// Cores ask for jobs and finish them in any order.
test "every block comes once, and only after all that it hears" (
  shapes: List<AnyTrack>,
  choices: [u8; 16],
) {
  catalog = catalog_of(shapes.first_items(6))
  var schedule = Schedule(catalog), running = List<Job>(), finished = List<Job>(), step = 0
  loop {
    step += 1
    choice = Int(choices[step % 16])
    turn: Turn = if running.size <= choice % 4 { schedule.next() } else { :wait }
    if turn is :restore(job) {
      expect not running.has(job) and not finished.has(job)
      expect jobs_heard(catalog, job).all(heard => finished.has(heard))
      running.push(job)
    } else if turn is :stop and running.is_empty() {
      break
    } else {
      expect not running.is_empty()
      job = running.remove(choice / 4 % running.size)
      schedule.finish(job)
      finished.push(job)
    }
  }

  expect finished.size == catalog.tracks.sum(track => track.blocks.size)
}

fn jobs_heard(catalog: Catalog, job: Job) -> List<Job> {
  catalog.tracks[job.track].links.flat_map(link => {
    changes = [Cut { frame: 0, delay: link.delay }] + link.cuts
    heard = List.filled_by(changes.size, i => {
      start = max(changes[i].frame, job.place.first_frame)
      end = min(changes.get(i + 1)?.frame else (1 << 40), job.place.first_frame + job.place.frames)
      (start - changes[i].delay, end - changes[i].delay)
    })

    catalog.places(link.track)
      .filter(place => heard.any(((start, end)) => {
        max(start, place.first_frame) < min(end, place.first_frame + place.frames)
      }))
      .map(place => Job { track: link.track, place })
  })
}

test "the tracks before a damaged one are still finished" {
  var schedule = Schedule(catalog_of(List.filled(3, AnyTrack { quarter_blocks: 8, links: [] })))
  var tracks = List<Size>()
  while schedule.next() is :restore(job) {
    tracks.push(job.track)
    if job.track == 1 { schedule.give_up_from(1) }
    schedule.finish(job)
  }

  schedule.give_up_from(2)
  expect tracks == [0, 1, 0] and schedule.whole == 1 and schedule.is_over()
}
