// The numbers that stand for a 32-bit float.
//
// A float is split into the nearest 24-bit sample, and a remainder, which is the difference between
// its bits and that sample's. Together they give back any 32 bits, even those of a NaN.

const scale = F64(1 << 23)

pub inline fn nearest_sample(bits: u32) -> i32 {
  scaled = F64(F32.from_bits(bits)) * scale
  i32(scaled.round_half_even().to_int_clamped(i32.min_value(), i32.max_value()))
}

pub inline fn bits_of(sample: i32) -> u32 { F32(F64(sample) / scale).bits() }

// The bits that are stored as this sample and remainder.
pub inline fn joined(sample: i32, remainder: i32) -> i32 { i32.wrap(bits_of(sample)) +% remainder }

// The bits of the float that's nearest to a value, which is in the steps of a 24-bit sample.
pub inline fn nearest_bits(value: F64) -> u32 { F32(value * (1.0 / scale)).bits() }

pub inline fn remainder_of(bits: u32) -> i32 { i32.wrap(bits -% bits_of(nearest_sample(bits))) }

// How far apart the floats are at a value. Subnormals are all the same distance apart.
pub inline fn step_at(value: F64) -> F64 { 1.0.ldexp(max(value.frexp().1 - 24, -126)) }

pub const negative_zero = i32.min_value()

// What a number of an input is worth in a mix. A float's number is its bits, and it's heard in
// full, in the steps of a 24-bit sample. A NaN or an infinity would spoil a whole fit, so it's 0.
pub inline fn value(number: i32, is_float: Bool) -> F64 {
  if not is_float { return F64(number) }
  F64(F32.from_bits(u32.wrap(finite(number)))) * scale
}

inline fn finite(bits: i32) -> i32 {
  if bits & 0x7f80_0000 == 0x7f80_0000 { 0 } else { bits }
}

// How far the furthest of some floats' values is from 0.
pub inline fn peak_of(floats: [i32]) -> F64 {
  var peak = i32(0)
  for bits in floats { peak = max(peak, finite(bits) & 0x7fff_ffff) }
  value(peak, true)
}
