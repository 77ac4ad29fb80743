// The fast Fourier transform, for correlation.
//
// It takes n complex numbers as a polynomial, and finds its values at the n roots of x^n = i. With
// the first half of a real signal as the real parts and the second as the imaginary ones,
// multiplying such spectra convolves signals around a loop of 2n, with a change of sign at each
// lap.
//
// Each pass splits a remainder by x^2m - r² into those by x^m - r and x^m + r. That leaves the
// spectrum in bit-reversed order. Multiplying doesn't care, and the inverse takes that order, so
// nothing is ever permuted.

import math { pi }

pub data Complexes { real: List<F32>, imaginary: List<F32> } where real.size == imaginary.size

// The splits form a tree, in which node j has children 2j and 2j + 1. `roots` has each one's r.
pub type Transform { roots: Complexes }

const lanes = 16
type Row = [F32; lanes]

pub fn Transform.new(size: Size) -> Transform {
  require size.is_power_of_two(), size >= lanes

  // The last rows are read whole, so there's room to spare.
  var roots = Complexes {
    real: List.filled(size + lanes, F32(0)),
    imaginary: List.filled(size + lanes, F32(0)),
  }

  var first = 1
  while first < size {
    angle = 0.25 * pi / F64(first)
    (roots.real[first], roots.imaginary[first]) = (F32(angle.cos()), F32(angle.sin()))
    var done = 1
    while done < first {
      turn = 0.5 * pi / F64(done)
      add_turned(
        edit roots.real[first..first + 2 * done],
        edit roots.imaginary[first..first + 2 * done],
        turn.cos(),
        turn.sin(),
      )
      done *= 2
    }

    first *= 2
  }

  Transform { roots }
}

// Makes the second half the first, turned by an angle.
simd fn add_turned(edit real: [F32], edit imaginary: [F32], cosine: F64, sine: F64) {
  require real.size == imaginary.size

  half = real.size / 2
  for i in 0..half {
    (x, y) = (F64(real[i]), F64(imaginary[i]))
    (real[half + i], imaginary[half + i]) = (F32(x * cosine - y * sine), F32(x * sine + y * cosine))
  }
}

pub fn Transform.size(self) -> Size { @roots.real.size - lanes }

pub fn Transform.forward(self, edit real: [F32], edit imaginary: [F32]) {
  require real.size == @size(), imaginary.size == @size()

  @split_down(1, edit real, edit imaginary)
}

// The result is `size` times too large.
pub fn Transform.inverse(self, edit real: [F32], edit imaginary: [F32]) {
  require real.size == @size(), imaginary.size == @size()

  @merge_up(1, edit real, edit imaginary)
}

// Up to this size, the items fit in the fastest cache, and the passes are simply made in turn.
const cached_size = 2048

simd fn Transform.split_down(self, node: Size, edit real: [F32], edit imaginary: [F32]) {
  require real.size == imaginary.size

  var half = real.size / 2
  if real.size > cached_size {
    @pass(true, node, half, edit real, edit imaginary)
    @split_down(2 * node, edit real[..half], edit imaginary[..half])
    @split_down(2 * node + 1, edit real[half..], edit imaginary[half..])
    return
  }

  while half >= lanes {
    @pass(true, node, half, edit real, edit imaginary)
    half /= 2
  }

  @pass_within_rows<8>(true, node, edit real, edit imaginary)
  @pass_within_rows<4>(true, node, edit real, edit imaginary)
  @pass_within_rows<2>(true, node, edit real, edit imaginary)
  @pass_within_rows<1>(true, node, edit real, edit imaginary)
}

simd fn Transform.merge_up(self, node: Size, edit real: [F32], edit imaginary: [F32]) {
  require real.size == imaginary.size

  var half = lanes
  if real.size > cached_size {
    half = real.size / 2
    @merge_up(2 * node, edit real[..half], edit imaginary[..half])
    @merge_up(2 * node + 1, edit real[half..], edit imaginary[half..])
  } else {
    @pass_within_rows<1>(false, node, edit real, edit imaginary)
    @pass_within_rows<2>(false, node, edit real, edit imaginary)
    @pass_within_rows<4>(false, node, edit real, edit imaginary)
    @pass_within_rows<8>(false, node, edit real, edit imaginary)
  }

  while half < real.size {
    @pass(false, node, half, edit real, edit imaginary)
    half *= 2
  }
}

// Makes or undoes each split below `node` that has halves of this size.
inline fn Transform.pass(
  self,
  is_forward: Bool,
  node: Size,
  half: Size,
  edit real: [F32],
  edit imaginary: [F32],
) {
  require half >= lanes, real.size == imaginary.size

  count = real.size / (2 * half)
  for j in 0..count {
    (cosine, sine) = (@roots.real[node * count + j], @roots.imaginary[node * count + j])
    for at in 2 * half * j..2 * half * j + half by lanes {
      var (a, b) = (load(real, at), load(imaginary, at))
      var (c, d) = (load(real, at + half), load(imaginary, at + half))
      for k in 0..lanes {
        if is_forward {
          (x, y) = (c[k].mul_add(cosine, -d[k] * sine), c[k].mul_add(sine, d[k] * cosine))
          (a[k], b[k], c[k], d[k]) = (a[k] + x, b[k] + y, a[k] - x, b[k] - y)
        } else {
          (x, y) = (a[k] - c[k], b[k] - d[k])
          (a[k], b[k]) = (a[k] + c[k], b[k] + d[k])
          (c[k], d[k]) = (x.mul_add(cosine, y * sine), y.mul_add(cosine, -x * sine))
        }
      }

      store(a, edit real, at)
      store(b, edit imaginary, at)
      store(c, edit real, at + half)
      store(d, edit imaginary, at + half)
    }
  }
}

// Like `pass`, where both halves are in one row.
inline fn Transform.pass_within_rows<half>(
  self,
  is_forward: Bool,
  node: Size,
  edit real: [F32],
  edit imaginary: [F32],
) {
  require 0 < half < lanes, real.size == imaginary.size

  var signs = [F32(0); lanes]
  for k in 0..lanes {
    signs[k] = if k & half == 0 { 1.0 } else { -1.0 }
  }

  for at in 0..real.size by lanes {
    first = (node * real.size + at) / (2 * half)
    (cosines, sines) = (load(@roots.real, first), load(@roots.imaginary, first))
    (x, y) = (load(real, at), load(imaginary, at))
    var cosine = [F32(0); lanes], sine = [F32(0); lanes], a = [F32(0); lanes], b = [F32(0); lanes]
    var c = [F32(0); lanes], d = [F32(0); lanes]
    for k in 0..lanes {
      (cosine[k], sine[k]) = (cosines[k / (2 * half)], sines[k / (2 * half)])
    }

    for k in 0..lanes { (a[k], b[k]) = (x[k & ~half], y[k & ~half]) }
    for k in 0..lanes { (c[k], d[k]) = (x[k | half], y[k | half]) }
    for k in 0..lanes {
      if is_forward {
        a[k] = signs[k].mul_add(c[k].mul_add(cosine[k], -d[k] * sine[k]), a[k])
        b[k] = signs[k].mul_add(c[k].mul_add(sine[k], d[k] * cosine[k]), b[k])
      } else {
        (u, v) = (signs[k].mul_add(c[k], a[k]), signs[k].mul_add(d[k], b[k]))
        a[k] = if signs[k] > 0.0 { u } else { u.mul_add(cosine[k], v * sine[k]) }
        b[k] = if signs[k] > 0.0 { v } else { v.mul_add(cosine[k], -u * sine[k]) }
      }
    }

    store(a, edit real, at)
    store(b, edit imaginary, at)
  }
}

inline fn load(values: [F32], at: Int) -> Row {
  part = values[at..at + lanes]
  var row = [F32(0); lanes]
  for k in 0..lanes { row[k] = part[k] }
  row
}

inline fn store(row: Row, edit values: [F32], at: Int) {
  edit part = values[at..at + lanes]
  for k in 0..lanes { part[k] = row[k] }
}
