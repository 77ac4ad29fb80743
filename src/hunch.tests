import ./archive { Cut }

const span = Span { start: 10_000, end: 18_000 }

fn link(track: Size, delay: Delay) -> Link { Link { track, delay } }
fn step(links: List<Link>) -> Step { Step { span, links, is_calm: true, is_sure: true } }

test "a track's companion is guessed at the distance that the most pieces had" {
  var habits = Habits()
  habits.learn([step([link(0, 0), link(1, 960)]), step([link(0, 500), link(1, 1460)])])
  habits.learn(List.filled(5, step([link(0, 7), link(1, 8)])))
  expect habits.companions([link(0, -9000), link(2, 5)]) == [link(1, -8040)]
  expect habits.companions([link(1, 0)]) == [link(0, -960)]
}

test "a step with a cut in it teaches nothing" {
  var habits = Habits()
  habits.learn([step([link(0, 0), link(0, 500), link(1, 960)])])
  expect habits.companions([link(0, 0)]) == []
}

// Two stems, a plain mix of them, and a mix that plays the first from frame 50,000 after a pause.
const earlier: List<List<Link>> = [
  [],
  [],
  [link(0, 0), link(1, 960)],
  [Link { track: 0, delay: unheard, cuts: [Cut { frame: 30_000, delay: -20_000 }] }],
]

test "an earlier mix is guessed where it plays the same sound, even if it was cut itself" {
  expect mixes_behind(earlier, [link(0, -100), link(1, 860)], span) == [link(2, -100)]
  expect mixes_behind(earlier, [link(0, -45_000)], span) == [link(2, -45_000), link(3, -25_000)]
}

test "an earlier mix's sources are guessed, where it has them" {
  expect sources_behind(earlier, [link(2, -100), link(3, 0)], span) == [link(0, -100), link(1, 860)]
  expect sources_behind(earlier, [link(3, -25_000)], span) == [link(0, -45_000)]
}
