// Lays a mix's pieces out on links, as an editor lays clips out on lanes. Pieces of a track that
// follow one another share a link, and those that overlap each take their own.

import ./archive { Cut, Link, cut_room, most_delays, unheard }
import ./pieces { Piece }

data Lane { track: Size, pieces: List<Piece> }

// Each piece makes two cuts at most, so this keeps any three of them far enough apart.
fn Lane.has_room_for(self, piece: Piece) -> Bool {
  last = @pieces[@pieces.size - 1]
  last.end <= piece.start
    and last.start + cut_room <= piece.start
    and last.end + cut_room <= piece.end
}

// A piece that finds no room within the limits is left out.
pub fn links_for(pieces: [Piece], frames: Size) -> List<Link> {
  var links = List<Link>()
  for track, alike in pieces
      .sorted_by(piece => (piece.track, piece.start))
      .group_by(piece => piece.track) {
    var lanes = List<Lane>()
    for piece in alike {
      if edit lanes.first_where(lane => lane.has_room_for(piece)) is some(lane) {
        lane.pieces.push(piece)
      } else if lanes.size < most_delays {
        lanes.push(Lane { track, pieces: [piece] })
      }
    }

    for lane in lanes { links.push(lane.link(frames)) }
  }

  links
}

fn Lane.link(self, frames: Size) -> Link {
  var first = unheard, cuts = List<Cut>()
  for i, piece in @pieces {
    if piece.start == 0 {
      first = piece.delay
    } else {
      cuts.push(Cut { frame: piece.start, delay: piece.delay })
    }

    next = @pieces.get(i + 1)?.start else frames
    if piece.end < next { cuts.push(Cut { frame: piece.end, delay: unheard }) }
  }

  Link { track: @track, delay: first, cuts }
}
