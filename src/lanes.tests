const frames = 100_000

fn piece(start: Size, end: Size, delay: archive.Delay, track: Size = 0) -> Piece {
  Piece { start, end, track, delay }
}

test "pieces that follow one another share a link, and one that overlaps takes another" {
  pieces = [piece(5000, 9000, 2), piece(0, 5000, 1), piece(8000, frames, 3)]
  expect links_for(pieces, frames) == [
    Link {
      track: 0,
      delay: 1,
      cuts: [Cut { frame: 5000, delay: 2 }, Cut { frame: 9000, delay: unheard }],
    },
    Link { track: 0, delay: unheard, cuts: [Cut { frame: 8000, delay: 3 }] },
  ]
}

test "a ninth piece of a track at one time is left out, but not a later one, or another track's" {
  crowd = List.filled_by(9, i => piece(i, 5000, i))
  links = links_for(crowd + [piece(5000, 7000, 50), piece(0, 5000, 60, track: 1)], frames)
  expect links.map(link => link.track) == [0, 0, 0, 0, 0, 0, 0, 0, 1]
  expect links[0].cuts[0] == Cut { frame: 5000, delay: 50 }
}

// A link whose cuts were too close together couldn't be made at all.
test "the links hear just the pieces" (shapes: List<(u8, u8, Bool)>) {
  pieces = List.filled_by(min(shapes.size, 8), i => {
    (start, size, is_other) = shapes[i]
    piece(16 * Int(start), 16 * (Int(start) + 1 + Int(size) % 80), i, Int(is_other))
  })

  heard = links_for(pieces, frames).flat_map(link => {
    link.clips(0, frames)
      .filter(clip => clip.delay != unheard)
      .map(clip => piece(clip.start, clip.end, clip.delay, link.track))
  })

  expect heard.sorted_by(each => each.delay) == pieces
}
