// Settles where a mix's pieces begin and end, which the search only knows to a step.
//
// A sharp cut is found to the frame. Elsewhere a piece fades in or out, or is too quiet to be
// followed. It's then offered for somewhat longer, and its ramps say where it's used.

import cores
import ./archive { Link }
import ./hearing { Excerpt, step_frames }
import ./mixer { Span }
import ./pieces { Piece }
import ./probe { calm_variance }
import ./sound { Sound }

// A frame at which a piece begins or ends.
data Edge { frame: Int, is_sharp: Bool }
data Edges { start: Edge, end: Edge }

// `found` is in order of first frame.
data Splicer { sounds: [Sound], mix: Size, found: [Piece] }

fn Splicer.frames(self) -> Size { @sounds[@mix].layout.frames }
fn link_of(piece: Piece) -> Link { Link { track: piece.track, delay: piece.delay } }

// `found` has to be in order of first frame.
pub fn settled(sounds: [Sound], mix: Size, found: [Piece]) -> List<Piece> {
  splicer = Splicer { sounds, mix, found }
  var all = List<Piece>()
  for _, alike in found.group_by(piece => piece.track) {
    edges = cores.map(alike, piece => Edges {
      start: splicer.edge(piece, is_end: false),
      end: splicer.edge(piece, is_end: true),
    })

    // The furthest end among the track's pieces so far.
    var before = Edge { frame: 0, is_sharp: true }
    for i, piece in alike {
      Edges { start, end } = edges[i]
      after = edges.get(i + 1)?.start else Edge { frame: splicer.frames(), is_sharp: true }
      first = splicer.widened(piece, start, before, -step_frames)
      last = splicer.widened(piece, end, after, step_frames)
      if first < last { all.push(Piece { ..piece, start: first, end: last }) }
      if end.frame > before.frame { before = end }
    }
  }

  pieces.joined(all)
}

// Each round looks around the last one's cut: in steps of `stride`, as far as `reach`, and with
// `margin` frames more on each side to fit.
data Round { stride: Size, reach: Size, margin: Size }

const rounds = [
  Round { stride: 128, reach: step_frames + 128, margin: 384 },
  Round { stride: 16, reach: 128, margin: 192 },
  Round { stride: 1, reach: 16, margin: 128 },
]

fn Splicer.edge(self, piece: Piece, is_end: Bool) -> Edge {
  rough = if is_end { piece.end } else { piece.start }
  link = link_of(piece)
  var links = List<Link>()
  for other in @found {
    if other.start < rough + 2 * step_frames and rough - 2 * step_frames < other.end {
      links.push_unique(link_of(other))
    }
  }

  // The second try is for an edge that's next to a short piece that was missed.
  way = if is_end { 1 } else { -1 }
  for beyond in [links.filter(other => other != link), []] {
    cut = @likeliest_cut(links, rough, is_end, beyond)
    if @is_sharp(links, link, cut, way) {
      return Edge { frame: @furthest_fit(links, cut, way), is_sharp: true }
    }
  }

  Edge { frame: rough, is_sharp: false }
}

fn Splicer.likeliest_cut(self, links: [Link], rough: Int, is_end: Bool, beyond: [Link]) -> Int {
  var cut = rough
  for round in rounds {
    reach = round.reach + round.margin
    around = Span { start: max(cut - reach, 0), end: min(cut + reach, @frames()) }
    cuts = List
      .filled_by(2 * round.reach / round.stride + 1, i => cut - round.reach + i * round.stride)
      .filter(frame => around.start < frame < around.end)
    cut = Excerpt(@sounds, @mix, around, links).best_cut(cuts, is_end, beyond) else break
  }

  cut
}

const check_frames = 256
const moment_frames = 32

// A fit that leaves this many times as much as another is clearly worse, whatever the noise is
// like.
const clearly_worse = 16.0

// Another place with the same note can explain much of a check's frames, but not this much.
const beyond_chance = 1000.0

// Whether a link matters up to a frame, and leaves no trace beyond it. `way` is 1 or -1, and leads
// out of its piece.
fn Splicer.is_sharp(self, links: [Link], link: Link, cut: Int, way: Int) -> Bool {
  if not 3 * check_frames <= cut <= @frames() - 3 * check_frames { return false }
  outward = way * check_frames
  others = links.filter(other => other != link)
  inside = @excerpt(links, cut, -outward)
  if not inside.hearing().links().has(link) or @excerpt(others, cut, -outward).hearing().is_calm() {
    return false
  }

  // If the piece leaves much more here than further in, it has ended already.
  noise =
    clearly_worse * max(@excerpt(links, cut - 2 * outward, -outward).variance(), calm_variance)
  if inside.variance() > noise { return false }

  outside = @excerpt(links, cut, outward)
  if @excerpt(others, cut, outward).variance() > beyond_chance * outside.variance() { return false }
  if outside.variance() <= noise { return not outside.hearing().links().has(link) }

  // That may be sound that no link has. Or the piece goes on for a moment, in a short fade or past
  // another track's cut. Any link fits so few frames well, so only a fit down to the noise counts.
  for past in 0..check_frames by moment_frames / 4 {
    if @excerpt(links, cut + way * past, way * moment_frames).variance() <= noise
        and @excerpt(others, cut + way * past, way * moment_frames).variance() > noise {
      return false
    }
  }

  true
}

// Sound that no link has can hide a few of a piece's frames among its own. This takes them back.
fn Splicer.furthest_fit(self, links: [Link], cut: Int, way: Int) -> Int {
  outward = way * check_frames
  if @excerpt(links, cut, outward).variance() < beyond_chance * calm_variance { return cut }
  var past = 0
  while past < moment_frames
      and @excerpt(links, cut + way * (past + 1), -outward).variance() < calm_variance {
    past += 1
  }

  cut + way * past
}

// The frames from one on, or before it if `frames` is negative.
fn Splicer.excerpt(self, links: [Link], from: Int, frames: Int) -> Excerpt {
  Excerpt(
    @sounds,
    @mix,
    Span { start: min(from, from + frames), end: max(from, from + frames) },
    links,
  )
}

// Moves an edge that isn't sharp outward by a step. It then takes in any sound that's no louder
// than where the piece was last heard, but not past the track's next piece.
fn Splicer.widened(self, piece: Piece, edge: Edge, next: Edge, step: Int) -> Size {
  if edge.is_sharp { return edge.frame }
  loudest = @peak(piece, edge.frame, edge.frame - step)
  limit = next.frame + if next.is_sharp { 0 } else { step }
  var frame = edge.frame + step, widest = frame
  while (limit - frame) * step > 0 {
    further = if step > 0 { min(frame + step, limit) } else { max(frame + step, limit) }
    peak = @peak(piece, frame, further)
    if peak > loudest { break }
    if peak > 0.0 { widest = further }
    frame = further
  }

  widest.clamp(0, @frames())
}

// How far from 0 a piece's source gets, between two of the mix's frames.
fn Splicer.peak(self, piece: Piece, from: Int, to: Int) -> F64 {
  span = Span { start: max(min(from, to), 0), end: max(max(from, to), 1) }
  Excerpt(@sounds, @mix, span, [link_of(piece)]).peak(link_of(piece))
}
