import math { tau }
import ./sounds { rounded }

fn sine(hertz: F64) -> List<i32> {
  List.filled_by(20_000, i => rounded(800_000.0 * (tau * hertz * F64(i) / 48_000.0).sin()))
}

// Plays a window of the samples through a fade, and looks for it among them.
fn offset_found(samples: [i32], offset: Size, preferred: Int) -> Int {
  window = List.filled_by(window_frames, t => {
    ((0.5 - F64(t) / 20_000.0) * F64(samples[offset + t])).round()
  })

  best_of(matches(window, samples, 100, 100 + preferred), 100 + preferred).offset - 100
}

test "a window of a tone is found in the right cycle, even at either end" {
  offset = each(0, 7777, 20_000 - window_frames)
  expect offset_found(sine(261.6256), offset, 5000) == offset
}

test "of the offsets at which a tone repeats exactly, the nearest to the preferred one is taken" {
  // It repeats every 24 frames, with its sign changed.
  expect offset_found(sine(1000.0), 5, 9000) == 9005
}

test "silence matches nothing" {
  silence = List.filled(5000, i32(0))
  tone = sine(440.0)
  for (window, samples) in [(silence, tone), (tone, silence), (silence, silence)] {
    values = window[..window_frames].map(sample => F64(sample))
    expect best_of(matches(values, samples, 0, 0), 0).missed == 1.0
  }
}
