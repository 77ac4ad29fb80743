// Finds the pieces that a mix was cut together from.
//
// It walks through the mix a window at a time, and offers each window the links of the one before.
// Where those leave something unexplained, the atlas says what else is there. Later walks take what
// was found back to the windows that had too little of it to tell.

import cores
import ./archive { Link }
import ./atlas { Atlas, window_frames }
import ./hearing { Excerpt, Hearing, Step, links_in, step_frames }
import ./mixer { Span }
import ./pieces { Piece }
import ./sound { Sound }

// `known` has the links that were found for the mix as a whole, and `tracks` those to look in.
pub data Search { sounds: [Sound], mix: Size, known: [Link], atlas: read Atlas, tracks: [Size] }

// `offered` has every link that was tried, and `lasting` those that were heard or paused.
data Window {
  span: Span,
  offered: List<Link> = [],
  lasting: List<Link> = [],
  steps: List<Step> = [],
}

// Each core walks through this many windows at a time.
const run_windows = 32

// Each round takes louder sources out of a window, to uncover quieter ones.
const most_rounds = 12

pub fn windows_of(frames: Size) -> List<Span> {
  List.filled_by(frames.ceil_div(window_frames), i => Span {
    start: i * window_frames,
    end: min((i + 1) * window_frames, frames),
  })
}

pub fn Search.pieces(self) -> List<Piece> {
  var windows = windows_of(@sounds[@mix].layout.frames).map(span => Window { span })
  windows = @walked(windows, may_look: true)
  for _ in 0..2 { windows = @walked(windows.reversed(), may_look: false) }

  var parts = List<Piece>()
  for window in windows {
    for step in window.steps {
      for link in step.links {
        parts.push(Piece {
          start: step.span.start,
          end: step.span.end,
          track: link.track,
          delay: link.delay,
        })
      }
    }
  }

  pieces.joined(parts)
}

fn Search.walked(self, windows: [Window], may_look: Bool) -> List<Window> {
  firsts = List.filled_by(windows.size.ceil_div(run_windows), i => i * run_windows)
  cores
    .map(firsts, first => {
      var run = List<Window>()
      for window in windows[first..].first_items(run_windows) {
        carried = copy (run.last() else windows[max(first - 1, 0)]).lasting
        run.push(@revised(window, carried, may_look))
      }

      run
    })
    .flatten()
}

fn Search.revised(self, window: Window, carried: [Link], may_look: Bool) -> Window {
  if not may_look and carried.all(link => window.offered.has(link)) { return window }

  // The carried links come first, so that a piece keeps its source where another would do as well.
  var offered = copy carried, heard = Hearing { steps: [], paused: [], missed: [] }
  var looked_with: List<Link>? = none
  for link in window.lasting { offered.push_unique(link) }
  for _ in 0..most_rounds {
    heard = Excerpt(@sounds, @mix, window.span, offered).hearing()
    used = links_in(heard.steps)
    count = offered.size
    if not heard.is_calm() {
      for link in @known { offered.push_unique(link) }
      if offered.size == count and may_look and looked_with != used {
        for link in @atlas.links(@sounds, @tracks, window.span.start, heard.missed) {
          offered.push_unique(link)
        }

        looked_with = used
      }
    }

    if offered.size == count { break }
  }

  used = links_in(heard.steps)
  lasting = offered.filter(link => {
    used.has(link) or (heard.paused.has(link) and (carried.has(link) or window.lasting.has(link)))
  })

  Window { span: window.span, offered: window.offered + offered, lasting, steps: heard.steps }
}
