import ./sounds { delayed, hiss, muffled, rounded }

const frames = 8192

fn source_of(samples: [i32]) -> Source {
  Source { track: 0, role: :stem, channels: [copy samples[100..100 + frames]] }
}

test "each source's drift is the frames that its delay is off by" {
  (late, gain) = (each(0, 1, -1, 3), each(0.7, -0.3))
  (rumble, other) = (muffled(1, frames + 200, 400), hiss(2, frames + 200, 100_000))
  heard = delayed(rumble, late - 100, frames)
  mix = List.filled_by(frames, i => rounded(gain * F64(heard[i])) + other[100 + i])

  reading = measure([mix], [source_of(other), source_of(rumble)])
  expect reading.drifts.map(drift => drift.frames()) == [0, late]
}

test "silence has no drift" {
  silence = List.filled(frames + 200, i32(0))
  expect measure([copy silence[..frames]], [source_of(silence)]).drifts[0].frames() == 0
}
