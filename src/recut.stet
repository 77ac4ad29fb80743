// Finds the pieces that a mix was cut together from.
//
// It walks through the mix a window at a time, and offers each window the links of the one before.
// Where those leave something unexplained, the atlas says what else is there. Later walks take what
// was found back to the windows that had too little of it to tell.

import cores
import ./archive { Link }
import ./atlas { Atlas, window_frames }
import ./hearing { Excerpt, Hearing, Step, step_frames }
import ./hunch { Habits }
import ./mixer { Span }
import ./pieces { Piece }
import ./sound { Sound }

// `known` has the links that were found for the mix as a whole, `earlier` those of each track
// before it, and `tracks` the ones to look in.
pub data Search {
  sounds: [Sound],
  mix: Size,
  known: [Link],
  earlier: [List<Link>],
  atlas: read Atlas,
  tracks: [Size],
}

// `offered` has every link that was tried, and `lasting` those that were heard or paused.
data Window {
  span: Span,
  offered: List<Link> = [],
  lasting: List<Link> = [],
  steps: List<Step> = [],
}

// Each core walks through this many windows at a time.
const run_windows = 32

// Each round takes louder sources out of a window, to uncover quieter ones.
const most_rounds = 12

pub fn windows_of(frames: Size) -> List<Span> {
  (Span { start: 0, end: frames }).parts(window_frames)
}

pub fn Search.pieces(self) -> List<Piece> {
  var windows = windows_of(@sounds[@mix].layout.frames).map(span => Window { span })
  windows = @walked(windows, run_windows, may_look: true)
  windows = @walked(windows.reversed(), run_windows, may_look: false)

  // The last walk is in one run, so that a piece keeps one delay even in a source that repeats.
  windows = @walked(windows.reversed(), windows.size, may_look: false)

  steps = windows.flat_map(window => copy window.steps)
  var parts = List<Piece>()
  for i, step in steps {
    for link in step.links {
      // A link that's only heard in one unsure step is likely to be chance.
      if step.is_sure
          or [i - 1, i + 1].any(j => steps.get(j) is some(next) and next.links.has(link)) {
        parts.push(Piece {
          start: step.span.start,
          end: step.span.end,
          track: link.track,
          delay: link.delay,
        })
      }
    }
  }

  pieces.joined(parts)
}

fn Search.walked(self, windows: [Window], run_size: Size, may_look: Bool) -> List<Window> {
  firsts = List.filled_by(windows.size.ceil_div(run_size), i => i * run_size)
  var learned = Habits()
  for window in windows { learned.learn(window.steps) }
  cores
    .map(firsts, first => {
      var run = List<Window>(), fresh = Habits()
      for window in windows[first..].first_items(run_size) {
        carried = copy (run.last() else windows[max(first - 1, 0)]).lasting
        revised = @revised(window, carried, if may_look { fresh } else { learned }, may_look)
        fresh.learn(revised.steps)
        run.push(revised)
      }

      run
    })
    .flatten()
}

fn Search.guesses(self, habits: Habits, links: [Link], span: Span) -> List<Link> {
  behind = hunch.sources_behind(@earlier, links, span)
  hunch.mixes_behind(@earlier, links + behind, span) + behind + habits.companions(links)
}

fn Search.revised(self, window: Window, carried: [Link], habits: Habits, may_look: Bool) -> Window {
  // The carried links come first, so that a piece keeps its source where another would do as well.
  var offered = copy carried
  for link in window.lasting + @guesses(habits, window.lasting, window.span) {
    offered.push_unique(link)
  }

  has_news = carried.any(link => not window.lasting.has(link))
    or offered.any(link => not window.offered.has(link))
  if not may_look and not has_news { return window }

  var heard = Hearing { steps: [], paused: [], missed: [] }, looked_with: List<Link>? = none
  for _ in 0..most_rounds {
    heard = Excerpt(@sounds, @mix, window.span, offered).hearing()
    used = heard.links()
    count = offered.size
    for link in @guesses(habits, used, window.span) { offered.push_unique(link) }
    if offered.size > count { continue }
    if heard.is_calm() { break }

    for link in @known { offered.push_unique(link) }
    if offered.size > count { continue }
    if not may_look or looked_with == used { break }

    for link in @atlas.links(@sounds, @tracks, window.span.start, heard.missed) {
      offered.push_unique(link)
    }

    if offered.size == count { break }
    looked_with = used
  }

  used = heard.links()
  lasting = offered.filter(link => {
    used.has(link) or (heard.paused.has(link) and (carried.has(link) or window.lasting.has(link)))
  })

  Window { span: window.span, offered: window.offered + offered, lasting, steps: heard.steps }
}
