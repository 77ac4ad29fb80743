import system { FakeDisk }
import ./sounds { delayed, dull, rounded, sound_of }

with Fs, Disk, FileInfo, FileControl = FakeDisk.new()

const frames = 4 * step_frames

fn to_voice(delay: archive.Delay) -> Link { Link { track: 0, delay } }

// The voice is followed by a long pause.
fn hearing_of(offered: [Link], mix_at: fn([i32], Int) -> F64) -> Hearing {
  voice = delayed(dull(1, 3 * frames, 400), 0, 5 * frames)
  mix = List.filled_by(frames, i => rounded(mix_at(voice, i)))
  tracks = [sound_of("voice", :stem, voice), sound_of("mix", :mix, mix)]
  Excerpt(tracks, 1, Span { start: 0, end: frames }, offered).hearing()
}

test "each step has the links that it draws on, and only a cut's step isn't calm" {
  offered = [to_voice(-5000), to_voice(0), to_voice(-300), to_voice(-3 * frames)]
  heard = hearing_of(offered, (voice, i) => 0.7 * F64(voice[if i < 1500 { i } else { i + 5000 }]))
  expect heard.steps.map(step => step.is_calm) == [true, false, true, true]
  expect heard.steps[0].links == [to_voice(0)] and heard.steps[3].links == [to_voice(-5000)]
  expect heard.paused == [to_voice(-3 * frames)]
}

test "a delay isn't heard just because what's left is the same kind of sound" {
  other = dull(2, frames, 400)
  offered = List.filled_by(8, i => to_voice(-700 * i))
  heard = hearing_of(offered, (voice, i) => 0.3 * F64(voice[i + 1400]) + F64(other[i]))
  expect heard.steps.all(step => step.links == [to_voice(-1400)] and not step.is_calm)
}

test "another place with the same note isn't heard, though it would explain nearly all" {
  pad = dull(1, 3 * frames, 200)
  music = List.filled_by(pad.size, i => pad[i] / 100 + rounded(1e6 * (0.05 * F64(i)).sin()))
  tracks = [sound_of("music", :stem, music), sound_of("mix", :mix, copy music[..frames])]
  offered = [to_voice(-frames), to_voice(-frames - 900), to_voice(-frames - 1700)]
  heard = Excerpt(tracks, 1, Span { start: 0, end: frames }, offered).hearing()
  expect heard.links() == []
}

test "a delay beside a louder one is only heard if the two leave nothing" {
  offered = [to_voice(-1), to_voice(0)]
  noise = dull(2, frames, 400)
  (level, first) = each((0.0, 0), (0.01, 1))
  heard = hearing_of(
    offered,
    (voice, i) => F64(voice[i]) - 0.3 * F64(voice[i + 1]) + level * F64(noise[i]),
  )
  expect heard.links() == offered[first..]
}
