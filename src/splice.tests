import system { FakeDisk }
import ./sounds { dull, fader, hiss, rounded, sound_of }

with Fs, Disk, FileInfo, FileControl = FakeDisk.new()

const frames = 8 * step_frames
const jump = 9001

fn piece(start: Size, end: Size, delay: archive.Delay) -> Piece {
  Piece { start, end, track: 0, delay }
}

// The mix goes from the voice in step to the voice `jump` frames on, somewhere in its fourth step.
// `mix_at` is given the frame, and what each piece would play there.
fn settled_for(voice: List<i32>, mix_at: fn(Int, F64, F64) -> F64) -> List<Piece> {
  mix = List.filled_by(frames, i => rounded(mix_at(i, F64(voice[i]), F64(voice[i + jump]))))
  tracks = [sound_of("voice", :stem, voice), sound_of("mix", :mix, mix)]
  settled(tracks, 1, [piece(0, 4 * step_frames, 0), piece(3 * step_frames, frames, -jump)])
}

fn voice() -> List<i32> { dull(1, frames + jump, 400) }

type InFourthStep = Int where 3 * step_frames <= it <= 4 * step_frames

test "a cut is found to the frame, even under noise" (cut: InFourthStep, is_noisy: Bool) {
  (source, noise) = (hiss(1, frames + jump, 400_000), hiss(2, frames, 10 * Int(is_noisy)))
  pieces = settled_for(
    source,
    (i, first, second) => 0.7 * (if i < cut { first } else { second }) + F64(noise[i]),
  )
  expect pieces == [piece(0, cut, 0), piece(cut, frames, -jump)]
}

test "a short piece that was missed leaves its neighbors' ends where they are" {
  (other, end) = (dull(2, frames, 400), 3300 + each(5, 50, 700))
  pieces = settled_for(voice(), (i, first, second) => {
    if i < 3300 { first } else if i < end { F64(other[i]) } else { second }
  })

  expect pieces == [piece(0, 3300, 0), piece(end, frames, -jump)]
}

test "both pieces are offered for all of a crossfade" {
  end = 3300 + each(48, 200, 480)
  pieces = settled_for(voice(), (i, first, second) => {
    share = fader([(3300, 0.0), (end, 1.0)], i)
    (1.0 - share) * first + share * second
  })

  expect pieces.size == 2 and pieces[0].end >= end and pieces[1].start <= 3301
}

test "a piece that dies away unheard is offered for as long as it has sound" {
  source = hiss(1, frames, 400_000)
  dying = List.filled_by(frames, i => rounded(F64(source[i]) * (-F64(i) / 300.0).exp2()))
  last = dying.find_last_where(sample => sample != 0) else 0
  tracks = [sound_of("crash", :stem, dying), sound_of("mix", :mix, hiss(2, frames, 400_000))]
  expect settled(tracks, 1, [piece(0, step_frames, 0)])
    == [piece(0, (last + 1).round_up(step_frames), 0)]
}
