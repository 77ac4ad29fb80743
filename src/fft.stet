// The fast Fourier transform, for correlation.
//
// A spectrum is left in bit-reversed order. Multiplying two of them doesn't care, and the inverse
// takes that order, so nothing is ever permuted.

import math { pi }

pub data Complexes { real: List<F32>, imaginary: List<F32> } where real.size == imaginary.size

// The factors for a pass over `2 * half` items are at `half..2 * half`.
pub type Transform { factors: Complexes }

pub fn Transform.new(size: Size) -> Transform {
  require size.is_power_of_two()

  var factors = Complexes { real: List.filled(size, F32(0)), imaginary: List.filled(size, F32(0)) }
  var half = 1
  while half < size {
    for k in 0..half {
      angle = -pi * F64(k) / F64(half)
      factors.real[half + k] = F32(angle.cos())
      factors.imaginary[half + k] = F32(angle.sin())
    }

    half *= 2
  }

  Transform { factors }
}

pub fn Transform.size(self) -> Size { @factors.real.size }

pub fn Transform.forward(self, edit values: Complexes) {
  require values.real.size == @size()

  @split_down(edit values.real, edit values.imaginary)
}

// The result is `size` times too large.
pub fn Transform.inverse(self, edit values: Complexes) {
  require values.real.size == @size()

  @merge_up(edit values.real, edit values.imaginary)
}

// Up to this size, the items fit in the fastest cache, and the passes are simply made in turn.
const cached_size = 2048

simd fn Transform.split_down(self, edit real: [F32], edit imaginary: [F32]) {
  var half = real.size / 2
  if real.size > cached_size {
    @pass(true, half, edit real, edit imaginary)
    @split_down(edit real[..half], edit imaginary[..half])
    @split_down(edit real[half..], edit imaginary[half..])
    return
  }

  while half > 0 {
    @pass(true, half, edit real, edit imaginary)
    half /= 2
  }
}

simd fn Transform.merge_up(self, edit real: [F32], edit imaginary: [F32]) {
  var half = 1
  if real.size > cached_size {
    half = real.size / 2
    @merge_up(edit real[..half], edit imaginary[..half])
    @merge_up(edit real[half..], edit imaginary[half..])
  }

  while half < real.size {
    @pass(false, half, edit real, edit imaginary)
    half *= 2
  }
}

inline fn Transform.pass(
  self,
  is_forward: Bool,
  half: Size,
  edit real: [F32],
  edit imaginary: [F32],
) {
  cosines = @factors.real[half..2 * half]
  sines = @factors.imaginary[half..2 * half]
  for start in 0..real.size by 2 * half {
    middle = start + half
    end = middle + half
    butterflies(
      is_forward,
      cosines,
      sines,
      edit real[start..middle],
      edit real[middle..end],
      edit imaginary[start..middle],
      edit imaginary[middle..end],
    )
  }
}

inline fn butterflies(
  is_forward: Bool,
  cosines: [F32],
  sines: [F32],
  edit low_real: [F32],
  edit high_real: [F32],
  edit low_imaginary: [F32],
  edit high_imaginary: [F32],
) {
  require sines.size == cosines.size, low_real.size == cosines.size, high_real.size == cosines.size
  require low_imaginary.size == cosines.size, high_imaginary.size == cosines.size

  for k in 0..cosines.size {
    (a, b, c, d) = (low_real[k], low_imaginary[k], high_real[k], high_imaginary[k])
    if is_forward {
      (low_real[k], low_imaginary[k]) = (a + c, b + d)
      high_real[k] = (a - c) * cosines[k] - (b - d) * sines[k]
      high_imaginary[k] = (a - c) * sines[k] + (b - d) * cosines[k]
    } else {
      (x, y) = (c * cosines[k] + d * sines[k], d * cosines[k] - c * sines[k])
      (low_real[k], low_imaginary[k]) = (a + x, b + y)
      (high_real[k], high_imaginary[k]) = (a - x, b - y)
    }
  }
}
