import ./moments { Row }
import ./sounds { fader, hiss, ringing, rounded }

const size = 6000

// Where the stretches start, for a mix of a steady stem, a faded one and some noise.
fn starts(level: F64, points: [(Int, F64)], noise: Int = 0) -> List<Int> {
  steady = ringing(1, size, level)
  faded = ringing(2, size, level)
  added = hiss(3, size, noise)
  mix = List.filled_by(
    size,
    i => rounded(0.613 * F64(steady[i]) + fader(points, i) * F64(faded[i]) + F64(added[i])),
  )
  rows = [Row { samples: steady }, Row { samples: faded }, Row { samples: mix }]
  stretches(Signals { rows }).map(moments => Int(moments.span.start))
}

fn is_within(found: [Int], expected: [Int], frames: Int) -> Bool {
  found.size == expected.size
    and found.size.all_below(i => (found[i] - expected[i]).abs() <= frames)
}

test "one long fade is one stretch" {
  expect starts(each(3000.0, 800_000.0), [(0, 1.0), (size, 0.2)]) == [0]
}

test "in 24 bits, a corner is found at its frame or the next, where both lines agree" {
  expect is_within(starts(800_000.0, [(1501, 0.9), (4203, 0.3)]), [0, 1501, 4203], 1)
}

test "in 16 bits, a corner is found to within a few frames" {
  expect is_within(starts(3000.0, [(1501, 0.9), (4203, 0.3)]), [0, 1501, 4203], 4)
}

test "a mute is found at its frame" {
  expect starts(3000.0, [(2776, 0.8), (2777, 0.0)]) == [0, 2777]
}

test "a stem that's faded up just after it begins spoils no long stretch" (onset: u8, muted: u8) {
  start = each(193, Int(onset))
  cut = start + 1 + muted % 40
  steady = ringing(1, size, 3000.0)
  late = sounds.delayed(hiss(2, size, 3000), start, size)
  mix = List.filled_by(
    size,
    i => rounded(0.613 * F64(steady[i]) + if i < cut { 0.0 } else { 0.8913 * F64(late[i]) }),
  )
  rows = [Row { samples: steady }, Row { samples: late }, Row { samples: mix }]
  var solver = Fit()
  for moments in stretches(Signals { rows }) {
    expect solver.solve(moments).variance < 1.0 or moments.span.size() < 2 * smallest_size
  }
}

test "noise isn't mistaken for moves of the fader" {
  expect is_within(starts(3000.0, [(1501, 0.9), (4203, 0.3)], noise: 40), [0, 1501, 4203], 100)
}

test "the stretches of any signals cover the block in order" (frames: List<(i16, i32)>) {
  (stem, mix) = (frames.map(frame => i32(frame.0)), frames.map(frame => frame.1))
  rows = [Row { samples: stem }, Row { samples: mix }]
  var next = 0
  for moments in stretches(Signals { rows }) {
    expect moments.span.start == next
    next = moments.span.end
  }

  expect next == frames.size
}
