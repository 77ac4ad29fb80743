// Fits a few short windows of a channel, to learn cheaply how the whole of it should be fitted.

import ./fit { Fit, is_exact }
import ./floats
import ./mixer { Input, Mixer, Rounding, Span, is_silent, own_track }
import ./moments { Moments, Signals }
import ./rows { with_signals }
import ./whiten { Stored }

// The inputs to fit, in order. `is_noisy` says that they mostly leave much unexplained, however
// short their ramps, and `is_slight` that they may not be worth their ramps.
pub data Finding { inputs: List<Size>, rounding: Rounding, is_noisy: Bool, is_slight: Bool }

const window_size = 256
const even_windows = 8

// A variance that's no more than rounding and dither would leave.
pub const calm_variance = 1.5

// In bits for each sample: what inputs have to save to be fitted at all, what a wider set of them
// or another rounding has to save beyond that, and what leaves no doubt.
const least_saving = 0.02
const margin = 0.2
const clear_saving = 1.0

pub fn window_at(frame: Int, frames: Size) -> Span {
  require frames > 0

  start = max(min(frame - window_size / 2, frames - window_size), 0)
  Span { start, end: min(start + window_size, frames) }
}

// Evenly spaced windows, and one where each input that they miss is loudest.
pub fn first_windows(mixer: Mixer, frames: Size, inputs: [Size]) -> List<Span> {
  require frames > 0

  count = min(even_windows, frames.ceil_div(window_size))
  var windows = List.filled_by(count, i => window_at((2 * i + 1) * frames / (2 * count), frames))
  for input in inputs {
    heard = mixer.inputs[input]
    loudest = loudest_frame(heard)
    level = level_at(heard, loudest)
    if windows.all(window => 16.0 * level_at(heard, window.start + window.size() / 2) < level) {
      windows.push(window_at(loudest, frames))
    }
  }

  windows
}

// It only glances at each part of the samples.
fn loudest_frame(input: Input) -> Size {
  var loudest: Size = 0, most = 0.0
  for frame in 0..input.samples.size by 4 * window_size {
    level = level_at(input, frame)
    if level > most { (loudest, most) = (frame, level) }
  }

  loudest
}

fn level_at(input: Input, frame: Size) -> F64 {
  input.samples[frame..].first_items(8).sum(sample => floats.value(sample, input.is_float).abs())
}

// What one set of inputs does in the windows that no set explains exactly.
data Trial { bits: F64 = 0.0, used: List<Size> = [] }

// `choices` are the sets of inputs to try. The likeliest is first, and the last has them all.
pub fn examine(mixer: Mixer, samples: [i32], choices: [List<Size>], windows: [Span]) -> Finding {
  require not choices.is_empty()

  widest = choices[choices.size - 1]
  var solver = Fit(), inputs = List<Size>(), trials = List.filled(choices.size, Trial {})
  var inexact = List<Span>()
  var calm = List<Span>()
  var unfitted_bits = 0.0
  var exact_windows = 0
  var stubborn = 0
  for window in windows {
    if is_silent(samples[window.start..window.end]) { continue }
    likely = moments_in(mixer, samples, choices[0], window)
    if is_exact(solver.solve(likely), likely) {
      add_used(edit solver, likely, choices[0], edit inputs)
      exact_windows += 1
      continue
    }

    var all = if choices.size == 1 { likely } else { moments_in(mixer, samples, widest, window) }
    var least = F64.infinity(), was_exact = false
    for set in choices {
      estimate = solver.solve_among(all, row => set.has(widest[row]))
      least = min(least, fit.noise(estimate, all))
      was_exact = is_exact(estimate, all)
      if was_exact { break }
    }

    if was_exact {
      add_used(edit solver, all, widest, edit inputs)
      exact_windows += 1
      continue
    }

    inexact.push(window)
    if least < calm_variance {
      calm.push(window)
    } else {
      white = whitened(mixer, samples, widest, window)
      all = whole(whiten.signals_of(white))
      stubborn += Int(
        is_stubborn(edit solver, whiten.signals_of(white), all)
          and not turns_calm(edit solver, mixer, samples, widest, window)
      )
    }

    unfitted_bits += fit.unfitted(all).bits
    for i, set in choices {
      trials[i].bits += solver.solve_among(all, row => set.has(widest[row])).bits
      add_used(edit solver, all, widest, edit trials[i].used)
    }
  }

  frames = F64(inexact.sum(window => window.size()))
  noisy = inexact.size - calm.size
  var best = 0
  for i, trial in trials {
    if trial.bits < trials[best].bits - frames * if noisy > 0 { clear_saving } else { margin } {
      best = i
    }
  }

  saving = unfitted_bits - trials[best].bits
  if saving > least_saving * frames {
    for input in trials[best].used { inputs.push_unique(input) }
  }

  // A faint track can't be heard through noise in so short a window, but correlation has heard it.
  if noisy > 0 {
    for input in choices[0] {
      if mixer.inputs[input].track != own_track { inputs.push_unique(input) }
    }
  }

  inputs.sort()
  Finding {
    rounding: if mixer.rounding is :half_even and calm.size > exact_windows + noisy {
      likeliest_rounding(mixer, samples, inputs, calm)
    } else {
      mixer.rounding
    },
    inputs,
    is_noisy: 2 * stubborn > exact_windows + inexact.size,
    is_slight: exact_windows == 0 and saving < clear_saving * frames,
  }
}

fn whole(signals: Signals) -> Moments {
  Moments.of(signals, Span { start: 0, end: signals.frames() })
}

fn moments_in(mixer: Mixer, samples: [i32], inputs: [Size], window: Span) -> Moments {
  with_signals(mixer, samples, inputs, window, whole)
}

// Whatever linear prediction would find by itself is filtered out, so the inputs get no credit for
// it.
fn whitened(mixer: Mixer, samples: [i32], inputs: [Size], window: Span) -> List<Stored> {
  with_signals(mixer, samples, inputs, window, signals => {
    whiten.whitened(signals, samples[window.start..window.end], keeps_level: true)
  })
}

// Whether shorter ramps would miss about as much. They would if it's noise, but not a limiter's
// work.
fn is_stubborn(edit solver: Fit, signals: Signals, all: Moments) -> Bool {
  size = signals.frames() / 4
  if size == 0 { return false }
  bar = solver.solve(all).variance / 8.0
  for start in [size, 3 * size] {
    short = Moments.of(signals, Span { start, end: start + size })
    if fit.noise(solver.solve(short), short) < bar { return false }
  }

  true
}

// Whether shorter ramps leave no more than rounding and dither would.
fn turns_calm(
  edit solver: Fit,
  mixer: Mixer,
  samples: [i32],
  inputs: [Size],
  window: Span,
) -> Bool {
  size = window.size() / 4
  for start in [window.start + size, window.start + 3 * size] {
    short = moments_in(mixer, samples, inputs, Span { start, end: start + size })
    if fit.noise(solver.solve(short), short) < calm_variance { return true }
  }

  false
}

fn add_used(edit solver: Fit, moments: Moments, inputs: [Size], edit used: List<Size>) {
  solver.make_lean(moments)
  for line in solver.lines() { used.push_unique(inputs[line.row]) }
}

// A desk that rounds down or toward zero leaves a bias, which no gain explains.
fn likeliest_rounding(mixer: Mixer, samples: [i32], inputs: [Size], windows: [Span]) -> Rounding {
  var solver = Fit(), best = Rounding.half_even, bits_to_beat = F64.infinity()
  for rounding in [Rounding.half_even, :down, :toward_zero] {
    var bits = 0.0
    for window in windows {
      bits += solver.solve(moments_in(Mixer { ..mixer, rounding }, samples, inputs, window)).bits
    }

    if bits < bits_to_beat {
      best = rounding
      bits_to_beat = bits - 0.5 * margin * F64(windows.sum(window => window.size()))
    }
  }

  best
}
