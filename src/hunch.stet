// Guesses more links for a window from those that it has. A guess is far cheaper than a search, and
// can name a track that's too quiet or too brief there for a search to find.

import ./archive { Delay, Link, unheard }
import ./hearing { Step }
import ./mixer { Span }

// A link, and how much there is to say for it.
data Guess { link: Link, votes: Int }

// A cut's window has two pieces, so it gets this many guesses for a track.
const most_guesses = 2

fn likeliest(guesses: [Guess]) -> List<Link> {
  var links = List<Link>()
  for guess in guesses.sorted_by(guess => -guess.votes) {
    if links.count(link => link.track == guess.link.track) < most_guesses {
      links.push_unique(guess.link)
    }
  }

  links
}

// Tracks that were cut together keep their distance. This has the distances that have been heard.
// `counts` says in how many pieces each was, and `usual` has the commonest for each two tracks.
pub type Habits {
  seen: Set<(Size, Delay, Size, Delay)> = Set(),
  counts: Map<(Size, Size, Int), Int> = Map(),
  usual: Map<Size, Map<Size, (Int, Int)>> = Map(),
}

pub fn Habits.new() -> Habits { Habits {} }

pub fn Habits.learn(edit self, steps: [Step]) {
  for step in steps {
    // A step with a cut in it pairs links that don't belong together.
    if step.links.any(link => step.links.count(other => other.track == link.track) > 1) { continue }
    for first in step.links {
      for second in step.links {
        if first != second { @add(first, second) }
      }
    }
  }
}

fn Habits.add(edit self, first: Link, second: Link) {
  pair = (first.track, first.delay, second.track, second.delay)
  if @seen.has(pair) { return }
  @seen.add(pair)

  distance = second.delay - first.delay
  edit count = @counts.get_or_insert((first.track, second.track, distance), 0)
  count += 1
  edit usual = @usual.get_or_insert(first.track, Map()).get_or_insert(second.track, (0, 0))
  if count >= usual.0 { usual = (count, distance) }
}

// The links that would have been cut together with these.
pub fn Habits.companions(self, links: [Link]) -> List<Link> {
  var guesses = List<Guess>()
  for link in links {
    others = @usual.get(link.track) else continue
    for track, (votes, distance) in others {
      if Delay.of(link.delay + distance) is some(delay) {
        guesses.push(Guess { link: Link { track, delay, cuts: [] }, votes })
      }
    }
  }

  likeliest(guesses)
}

// The links to whatever the earlier mixes among these links play during a span. `earlier` has each
// track's own links.
pub fn sources_behind(earlier: [List<Link>], links: [Link], span: Span) -> List<Link> {
  var sources = List<Link>()
  for ours in links {
    for link in earlier[ours.track] {
      for clip in link.clips(span.start - ours.delay, span.end - ours.delay) {
        if clip.delay != unheard and Delay.of(ours.delay + clip.delay) is some(delay) {
          sources.push_unique(Link { track: link.track, delay })
        }
      }
    }
  }

  sources
}

// The links to earlier mixes that play what these links do during a span.
pub fn mixes_behind(earlier: [List<Link>], links: [Link], span: Span) -> List<Link> {
  var votes = Map<(Size, Delay), Int>()
  for track, theirs in earlier {
    for link in theirs {
      for ours in links.filter(ours => ours.track == link.track) {
        for clip in link.clips(0, unheard) {
          delay = Delay.of(ours.delay - clip.delay) else continue
          if clip.delay != unheard
              and clip.start + delay < span.end
              and span.start < clip.end + delay {
            votes.increment((track, delay))
          }
        }
      }
    }
  }

  likeliest(votes.map(((track, delay), count) => Guess {
    link: Link { track, delay },
    votes: count,
  }))
}
