// Turns the places where a mix draws on other tracks into the list that `cuts` prints.

import ./archive { Delay }

// A mix's frames from `start` up to `end`, in which it draws on one track at one delay.
pub data Piece { start: Size, end: Size, track: Size, delay: Delay }

pub fn Piece.source_frame(self) -> Int { @start - @delay }

// The part of it that's within a source of this many frames.
pub fn Piece.within(self, source_frames: Size) -> Piece? {
  (start, end) = (max(@start, @delay), min(@end, @delay + source_frames))
  if start < end { Piece { ..self, start, end } } else { none }
}

// It has all the other's frames, and gives each the same frame of the same source.
pub spec fn Piece.covers(self, other: Piece) -> Bool {
  @track == other.track and @delay == other.delay and @start <= other.start and other.end <= @end
}

// Joins the parts that have one track and one delay. A piece runs on over a pause, unless its track
// is drawn on at another delay during it.
pub fn joined(parts: [Piece]) -> List<Piece> {
  claim never panics
  claim every part in parts { result.any(piece => piece.covers(part)) }
  claim every piece in result { parts.any(part => part.track == piece.track) }

  sorted = parts.sorted_by(part => part.start)
  var pieces = List<Piece>(), latest = Map<(Size, Delay), Size>()

  // For each track, the furthest end among the parts that began before this one.
  var reach = Map<Size, Size>(), begun: Size = 0
  for i, part in sorted {
    invariant every track: Size, delay: Delay {
      if latest.get((track, delay)) is some(last) {
        last < pieces.size and pieces[last].track == track and pieces[last].delay == delay
      }
    }

    invariant every piece in pieces { sorted[i..].all(later => piece.start <= later.start) }
    invariant every earlier in sorted[..i] { pieces.any(piece => piece.covers(earlier)) }
    invariant every piece in pieces { parts.any(each => each.track == piece.track) }

    while sorted.get(begun) is some(earlier) and earlier.start < part.start {
      reach[earlier.track] = max(reach.get(earlier.track) else 0, earlier.end)
      begun += 1
    }

    if latest.get((part.track, part.delay)) is some(last)
        and min(part.start, reach.get(part.track) else 0) <= pieces[last].end {
      pieces[last].end = max(pieces[last].end, part.end)
    } else {
      latest[(part.track, part.delay)] = pieces.size
      pieces.push(part)
    }
  }

  pieces.sorted_by(piece => (piece.start, piece.track, piece.source_frame()))
}
