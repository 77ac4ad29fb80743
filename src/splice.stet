// Settles where a mix's pieces begin and end, which the search only knows to a step.

import ./hearing { step_frames }
import ./pieces { Piece }

// A piece may go on unheard, in a pause or under louder sound. So it's offered as far as the
// track's next piece, and a little more, and its ramps then say where it's used.
pub fn settled(found: [Piece], frames: Size) -> List<Piece> {
  var all = List<Piece>()
  for _, alike in found.group_by(piece => piece.track) {
    for piece in alike {
      before = alike.filter(other => other.start < piece.start).map(other => other.end).max() else 0
      after =
        alike.filter(other => other.end > piece.end).map(other => other.start).min() else frames
      all.push(Piece {
        ..piece,
        start: max(min(piece.start, before) - step_frames, 0),
        end: min(max(piece.end, after) + step_frames, frames),
      })
    }
  }

  pieces.joined(all)
}
