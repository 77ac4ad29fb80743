import system { FakeDisk }
import ./sounds { delayed, ringing, rounded, sound_of }

with Fs, Disk, FileInfo, FileControl = FakeDisk.new()

const frames = 20_000

// Moves on to the next track, of which correlation is to know only these samples.
fn Finder.record_as(edit self, links: List<Link>, samples: [i32]) {
  var folds = @empty_folds()
  if not samples.is_empty() {
    var emphasized = List.filled(samples.size, i16(0))
    delay.add_emphasized(samples, 0, edit emphasized)
    folds.add(0, emphasized)
  }

  @record(links, @signature(folds, frames))
}

// In a long film, an excerpt may miss a stem. Here the music is missed because it has no signature.
// The earlier mix would stand in for it, but with that mix's rounding made louder.
test "a mix draws on a stem that correlation missed, and not on an earlier mix that has it" {
  (dialogue, music) = (ringing(1, frames, 400_000.0), ringing(2, frames, 400_000.0))
  late = each(0, 250)
  mixes = [(1.0, 0), (3.5, late)].map(((boost, start)) => {
    (voice, notes) = (delayed(dialogue, start, frames), delayed(music, start + 960, frames))
    List.filled_by(frames, i => rounded(boost * (0.8913 * F64(voice[i]) + 0.3162 * F64(notes[i]))))
  })

  tracks = [
    sound_of("dialogue", :stem, dialogue),
    sound_of("music", :stem, music),
    sound_of("cinema", :mix, mixes[0]),
    sound_of("tv", :mix, mixes[1]),
  ]
  var finder = Finder(tracks)
  finder.record_as([], dialogue)
  finder.record_as([], [])
  finder.record_as([Link { track: 0, delay: 0 }, Link { track: 1, delay: 960 }], [])
  expect finder.first_links(tracks)
    == [Link { track: 0, delay: late }, Link { track: 1, delay: late + 960 }]
}

// Whether a mix of the dialogue seems cut, if it has these links and every window is costly.
fn seems_cut(delays: [Int], mix_at: fn([i32], Int) -> F64) -> Bool {
  dialogue = ringing(1, 3 * frames, 400_000.0)
  mix = List.filled_by(2 * frames, i => rounded(mix_at(dialogue, i)))
  tracks = [sound_of("dialogue", :stem, dialogue), sound_of("mix", :mix, mix)]
  var finder = Finder(tracks)
  finder.record_as([], dialogue)
  costs = List.filled(mix.size.ceil_div(window_frames), Size(window_frames))
  finder.is_cut(tracks, delays.map(delay => Link { track: 0, delay }), costs)
}

// Searching all of a mix takes several times as long as packing it.
test "a mix doesn't seem cut for being noisy, or for an echo, whether that was found or not" {
  noise = ringing(2, 2 * frames, 100_000.0)
  expect not seems_cut(
    [0, -3000][..each(1, 2)],
    (dialogue, i) => F64(dialogue[i]) + 0.3 * F64(dialogue[i + 3000]) + F64(noise[i]),
  )
}

test "a mix seems cut if it has a piece that its links miss, or if two of them take turns" {
  expect seems_cut([0, -3000][..each(1, 2)], (dialogue, i) => {
    F64(dialogue[if i < frames { i } else { i + 3000 }])
  })
}
