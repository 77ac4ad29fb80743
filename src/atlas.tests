import system { FakeDisk }
import ./sounds { delayed, ringing, sound_of }

with Fs, Disk, FileInfo, FileControl = FakeDisk.new()

// The dialogue has two sections.
const frames = least_laps * period + 30_000

// Looks in both stems for a window that has as much other sound as it has of the dialogue.
fn links_for(offset: Int, tracks: [Size]) -> List<Link> {
  dialogue = ringing(1, frames, 9000.0)
  stems = [
    sound_of("music", :stem, ringing(2, 9000, 9000.0)),
    sound_of("dialogue", :stem, dialogue),
  ]
  var atlas = Atlas(stems)
  atlas.add(stems, [0])
  atlas.add(stems, [0, 1])
  expect atlas.sections.size == 3

  (heard, other) = (delayed(dialogue, -offset, window_frames), ringing(3, window_frames, 9000.0))
  atlas.links(stems, tracks, 500, [List.filled_by(window_frames, i => other[i] - heard[i])])
}

test "a window is found in any lap, across laps or sections, and over a track's ends" {
  offset = each(-3000, 0, 1, period - 4000, 2 * period, 4 * period - 4000, frames - 5000)
  expect links_for(offset, [0, 1]) == [Link { track: 1, delay: 500 - offset }]
}

test "a window isn't found where it isn't, or in a track that wasn't asked for" {
  expect links_for(frames, [0, 1]) == [] and links_for(777, [0]) == []
}
