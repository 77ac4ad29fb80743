// Codes one channel of a block, as a header and then a series of stretches.
//
// The header is a byte for the rounding, a byte for the number of unused low bits, and the two
// rails as varints. The unused bits are shifted out before anything else, so that 16-bit sound in a
// 24-bit file costs no more than it would in a 16-bit one.

import cursor
import leb128
import ./damage { Damaged }
import ./floats
import ./leftover { history }
import ./mixer { Input, Mixer, Rails, Rounding, Span }
import ./search { Plan }
import ./stretch { Progress, Stretch }

pub type UnusedBits = Int where 0 <= it <= 31

pub data Parsed {
  rounding: Rounding,
  unused_bits: UnusedBits,
  rails: Rails,
  stretches: List<Stretch>,
}

// The bytes are a header, and then stretches whose ramps all pay for themselves when they're played
// as that header says.
pub spec fn is_audited(bytes: [u8], original: [i32], inputs: [Input]) -> Bool {
  any plan: Plan, rails: Rails, unused_bits: UnusedBits {
    is_written_as(bytes, original, inputs, plan, rails, unused_bits)
  }
}

spec fn is_written_as(
  bytes: [u8],
  original: [i32],
  inputs: [Input],
  plan: Plan,
  rails: Rails,
  unused_bits: UnusedBits,
) -> Bool {
  bytes == bytes_of(plan, rails, unused_bits)
    and plan.is_audited(Mixer { inputs, rails }, original.map(sample => sample >> unused_bits))
}

spec fn bytes_of(plan: Plan, rails: Rails, unused_bits: UnusedBits) -> [u8] {
  header = [u8(Int(plan.rounding)), u8(unused_bits)]
    + leb128.encoding(leb128.zigzag(rails.low))
    + leb128.encoding(leb128.zigzag(rails.high))
  header + plan.stretches.flat_map(coded => coded.bytes)
}

// `choices` are the sets of inputs to try, with the likeliest first, and `rounding` is the
// likeliest.
pub fn encode(
  original: [i32],
  inputs: [Input],
  choices: [List<Size>],
  rounding: Rounding = :half_even,
) -> List<u8> {
  require original.size > 0
  claim is_audited(result, original, inputs)

  (unused_bits, rails) = range_of(original)
  mixer = Mixer { inputs, rails, rounding }
  plan = if unused_bits == 0 {
    search.best_plan(mixer, original, original, choices)
  } else {
    shifted = original.map(sample => sample >> unused_bits)
    search.best_plan(mixer, shifted, shifted, choices)
  }

  out = written(plan, rails, unused_bits)
  prove if unused_bits == 0 { original.map(sample => sample >> unused_bits) == original }
  prove is_written_as(out, original, inputs, plan, rails, unused_bits)
  out
}

// Codes the remainders of a channel of floats, whose nearest samples are `samples`. They have ramps
// of their own, since it takes more exact gains to meet a float than its sample.
pub fn encode_remainders(
  remainders: [i32],
  samples: [i32],
  inputs: [Input],
  choices: [List<Size>],
) -> List<u8> {
  require samples.size == remainders.size > 0
  claim is_audited(result, remainders, inputs)

  var best = encode(remainders, inputs, [])
  if choices.is_empty() { return best }

  whole = List.filled_by(samples.size, i => floats.joined(samples[i], remainders[i]))
  for rounding in [Rounding.remainder, :signed_remainder] {
    invariant is_audited(best, remainders, inputs)

    if search.is_negligible(best.size, remainders.size) { break }
    if rounding is :signed_remainder and not whole.has(floats.negative_zero) { break }
    plan = search.best_plan(Mixer { inputs, rounding }, remainders, whole, choices)
    out = written(plan, Rails {}, 0)
    prove remainders.map(sample => sample >> 0) == remainders
    prove is_written_as(out, remainders, inputs, plan, Rails {}, 0)
    if out.size < best.size { best = out }
  }

  best
}

fn written(plan: Plan, rails: Rails, unused_bits: UnusedBits) -> List<u8> {
  claim result == bytes_of(plan, rails, unused_bits)

  var out: List<u8> = [u8(Int(plan.rounding)), u8(unused_bits)]
  leb128.put_zigzag(edit out, rails.low)
  leb128.put_zigzag(edit out, rails.high)
  for coded in plan.stretches { out.extend(coded.bytes) }
  out
}

// Returns the unused bits, and the rails of the samples without them.
simd fn range_of(samples: [i32]) -> (UnusedBits, Rails) {
  require samples.size > 0

  var used = u32(0), low = samples[0], high = samples[0]
  for sample in samples {
    (used, low, high) = (used | u32.wrap(sample), min(low, sample), max(high, sample))
  }

  unused = if used == 0 { 0 } else { used.trailing_zeros() }
  (unused, Rails { low: low >> unused, high: high >> unused })
}

pub fn parse(bytes: [u8], frames: Size, input_count: Size) -> Parsed fails Damaged {
  claim never panics
  claim if succeeds { stretch.covers(result.stretches, frames, input_count) }

  var input = cursor.new(bytes)
  {
    rounding = Rounding.all.get(input.u8()) else fail Damaged {}
    unused_bits = UnusedBits.of(input.u8()) else fail Damaged {}
    low = i32.of(input.zigzag_varint()) else fail Damaged {}
    high = i32.of(input.zigzag_varint()) else fail Damaged {}
    if low > high { fail Damaged {} }
    stretches = stretch.parse(input.rest, frames, input_count)
    Parsed { rounding, unused_bits, rails: Rails { low, high }, stretches }
  } catch cursor.Error(_) {
    fail Damaged {}
  }
}

// Restores a channel a window at a time, so that its samples and its inputs stay in the cache.
pub type Decoder {
  parsed: Parsed,
  current: Size = 0,
  progress: Progress = Progress {},

  // The last samples that were restored, before their unused bits were put back.
  recent: [i32; history] = [0; history],
}

// It has restored the frames before `at`, of a channel with this many frames and inputs.
pub spec fn Decoder.is_at(self, at: Int, frames: Int, input_count: Int) -> Bool {
  stretches = @parsed.stretches
  stretch.covers(stretches, frames, input_count)
    and if stretches.get(@current) is some(part) {
      part.span.start <= at < part.span.end and @progress.is_at(part, at)
    } else {
      @current == stretches.size and at == frames
    }
}

pub fn Decoder.new(bytes: [u8], frames: Size, input_count: Size) -> Decoder fails Damaged {
  claim never panics
  claim if succeeds { result.is_at(0, frames, input_count) }

  Decoder { parsed: parse(bytes, frames, input_count) }
}

pub spec fn Decoder.fits(self, input_count: Int) -> Bool {
  @current <= @parsed.stretches.size
    and every part in @parsed.stretches { part.ramps.all(ramp => ramp.input < input_count) }
}

pub spec fn Decoder.frames(self) -> Int {
  stretch.start_of(@parsed.stretches, @parsed.stretches.size)
}

// The frames that have to be at hand to restore a span, which are its own and its history.
pub fn window_of(span: Span) -> Span { Span { start: max(span.start - history, 0), end: span.end } }

// Marks the inputs that it takes to restore the channel as far as `end`.
pub fn Decoder.mark_inputs(self, end: Size, edit is_used: [Bool]) {
  proved require @fits(is_used.size)
  claim never panics

  for stretch in @parsed.stretches[@current..] {
    if stretch.span.start >= end { break }
    for ramp in stretch.ramps { is_used[ramp.input] = true }
  }
}

// Restores the span that comes next. The inputs and `samples` are as long as its window.
pub fn Decoder.restore(edit self, inputs: [Input], span: Span, edit samples: [i32]) fails Damaged {
  require samples.size == window_of(span).size()
  proved require @is_at(span.start, @frames(), inputs.size), span.end <= @frames()
  proved require inputs.all(input => input.samples.size >= samples.size)
  claim never panics
  claim if succeeds { @is_at(span.end, (old self).frames(), inputs.size) }

  origin = window_of(span).start
  mixer = Mixer { inputs, origin, rounding: @parsed.rounding, rails: @parsed.rails }
  samples[..span.start - origin].copy_from(@recent.last_items(span.start - origin))
  var at = span.start
  while at < span.end {
    invariant span.start <= at <= span.end,
      @parsed == old @parsed,
      @is_at(at, @frames(), inputs.size)

    stretch = @parsed.stretches[@current]
    part = Span { start: at, end: min(stretch.span.end, span.end) }
    stretch.restore(mixer, part, edit @progress, edit samples)
    if part.end == stretch.span.end { @current += 1 }
    at = part.end
  }

  last = samples.last_items(history)
  @recent[history - last.size..].copy_from(last)
  if @parsed.unused_bits > 0 { shift_up(edit samples, @parsed.unused_bits) }
}

simd fn shift_up(edit samples: [i32], bits: UnusedBits) {
  for edit sample in samples { sample = sample <<% bits }
}

// Returns what a coded channel's ramps miss, or none if that's next to nothing.
pub fn missed(bytes: [u8], inputs: [Input], original: [i32]) -> List<i32>? {
  if search.is_negligible(bytes.size, original.size) { return none }
  parsed = parse(bytes, original.size, inputs.size) catch _ {
    panic("a channel that was just coded can be read")
  }

  if parsed.unused_bits == 0 { return parsed.missed(inputs, original) }
  parsed.missed(inputs, original.map(sample => sample >> parsed.unused_bits))
}

fn Parsed.missed(self, inputs: [Input], samples: [i32]) -> List<i32> {
  mixer = Mixer { inputs, rounding: @rounding, rails: @rails }
  var misses = List.filled(samples.size, i32(0))
  for stretch in @stretches {
    span = stretch.span
    if not search.is_negligible(stretch.leftover.size, span.size()) {
      mixer.player(stretch.ramps, span)
        .subtract(samples, span.start, edit misses[span.start..span.end])
    }
  }

  misses
}
