import ./sounds { hiss }

fn noise(size: Size) -> Complexes {
  Complexes {
    real: hiss(1, size, 100).map(sample => F32(sample)),
    imaginary: hiss(2, size, 100).map(sample => F32(sample)),
  }
}

test "it matches the definition, in bit-reversed order" {
  bits = each(4, 6, 12)
  size = 1 << bits
  input = noise(size)
  var output = copy input
  Transform(size).forward(edit output.real, edit output.imaginary)
  for frequency in [0, 1, size / 3, size - 1] {
    var real = 0.0, imaginary = 0.0
    for t in 0..size {
      angle = 2.0 * pi * (F64(frequency * t % size) + 0.25 * F64(t)) / F64(size)
      real += F64(input.real[t]) * angle.cos() - F64(input.imaginary[t]) * angle.sin()
      imaginary += F64(input.real[t]) * angle.sin() + F64(input.imaginary[t]) * angle.cos()
    }

    at = Int(u32(frequency).reverse_bits() >> (32 - bits))
    expect (F64(output.real[at]) - real).abs() < 0.01
    expect (F64(output.imaginary[at]) - imaginary).abs() < 0.01
  }
}

test "the inverse undoes it" {
  size = each(16, 32, 64, 8192)
  input = noise(size)
  var output = copy input
  transform = Transform(size)
  transform.forward(edit output.real, edit output.imaginary)
  transform.inverse(edit output.real, edit output.imaginary)
  expect output.real.map(value => (value / F32(size)).round()) == input.real
  expect output.imaginary.map(value => (value / F32(size)).round()) == input.imaginary
}
