// The count of bits that ties a measured frame to a written one.

part of leftover

// The bits that `with_frame` writes for a frame, before it pads them.
spec fn bits_of(kind: Kind) -> Int {
  match kind {
    :sparse(gaps, values) => {
      codes = rice.total_bits(gaps.numbers, gaps.parameter)
        + rice.total_bits(values.numbers, values.parameter)
      1
        + rice.bits(u32.wrap(gaps.numbers.size), count_parameter)
        + if gaps.numbers.is_empty() { 0 } else { 10 + codes }
    }
    :predicted(predictor, errors, parameters) => 1
      + predictor_bits(predictor)
      + groups_bits(errors, parameters, (errors.size + group_size - 1) / group_size)
  }
}

spec fn predictor_bits(predictor: Predictor) -> Int {
  if predictor.weights.is_empty() { 5 } else { 15 + weight_codes(predictor).bits() }
}

// The bits of the first `count` groups.
spec fn groups_bits(errors: [i32], parameters: [u8], count: Int) -> Int {
  if count <= 0 { return 0 }
  start = min((count - 1) * group_size, errors.size)
  parameter = parameter_at(parameters, count - 1)
  groups_bits(errors, parameters, count - 1)
    + rice.bits(rice.zigzag(i32(parameter - parameter_at(parameters, count - 2))), 0)
    + rice.signed_bits(errors[start..min(start + group_size, errors.size)], parameter)
}

spec fn parameter_at(parameters: [u8], group: Int) -> rice.Parameter {
  if 0 <= group < parameters.size { min(Int(parameters[group]), 31) } else { 0 }
}

proof fn later_parameters_are_ignored(errors: [i32], a: [u8], b: [u8], count: Int) {
  require a.size == b.size, 0 <= count <= a.size, every i in 0..count { a[i] == b[i] }
  claim groups_bits(errors, a, count) == groups_bits(errors, b, count)

  if count > 0 { later_parameters_are_ignored(errors, a, b, count - 1) }
}

spec fn Coding.is_exact(self) -> Bool { @size == (bits_of(@kind) + 7) / 8 }
