fn part(start: Size, end: Size, delay: Delay = 0, track: Size = 0) -> Piece {
  Piece { start, end, track, delay }
}

test "a piece runs on over a pause, even while another track is drawn on" {
  expect joined([part(30, 40), part(0, 10), part(5, 20), part(22, 25, -7, track: 1)])
    == [part(0, 40), part(22, 25, -7, track: 1)]
}

test "another delay of the track ends a piece, but only during its pause" {
  expect joined([part(0, 10), part(20, 30), part(5, 11, 3)])
    == [part(0, 10), part(5, 11, 3), part(20, 30)]
  expect joined([part(20, 25, 4), part(0, 10), part(20, 30), part(5, 10, 3)])
    == [part(0, 30), part(5, 10, 3), part(20, 25, 4)]
}

test "pieces are sorted by first frame, then by source, and then by the source's frame" {
  expect joined([
    part(9, 20, 0, track: 1),
    part(9, 20, -5),
    part(9, 20, 2),
    part(8, 9, 0, track: 2),
  ]) == [part(8, 9, 0, track: 2), part(9, 20, 2), part(9, 20, -5), part(9, 20, 0, track: 1)]
}

const frames = 24

// The rule, a frame at a time.
fn plain_pieces(parts: [Piece]) -> List<Piece> {
  var pieces = List<Piece>(), open = List<Size>()
  for frame in 0..frames {
    here = parts.filter(each => each.start <= frame < each.end)
    open.retain(i => {
      delays = here.filter(each => each.track == pieces[i].track).map(each => each.delay)
      delays.is_empty() or delays.has(pieces[i].delay)
    })

    for each in here.sorted_by(each => (each.track, -each.delay)) {
      if open.first_where(i => (pieces[i].track, pieces[i].delay) == (each.track, each.delay))
          is some(i) {
        pieces[i].end = frame + 1
      } else {
        open.push(pieces.size)
        pieces.push(Piece { ..each, start: frame, end: frame + 1 })
      }
    }
  }

  pieces
}

test "the pieces are those that the rule gives a frame at a time" (shapes: List<[u8; 4]>) {
  parts = shapes.first_items(12).map(shape => {
    start = Int(shape[0]) % (frames - 4)
    part(start, start + 1 + Int(shape[1]) % 4, Int(shape[2]) % 3, Int(shape[3]) % 2)
  })

  expect joined(parts) == plain_pieces(parts)
}
