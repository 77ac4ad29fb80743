// Why joining codes into words keeps the count of their bits.

part of rice

// The bits of a value's code, unless that's an escape.
spec fn short_bits(value: i32, k: Parameter) -> Int { (zigzag(value) >> k) +% u32(1 + k) }

proof fn pairs_add_up(values: [i32], k: Parameter, sizes: [u64]) {
  require values.size == 2 * sizes.size
  require every j in 0..sizes.size {
    sizes[j] == bits(zigzag(values[2 * j]), k) + bits(zigzag(values[2 * j + 1]), k)
  }

  claim sizes.sum() == signed_bits(values, k)

  if sizes.size > 0 {
    pairs_add_up(values[..values.size - 2], k, sizes[..sizes.size - 1])
  }
}

proof fn halves_add_up(before: [u64], after: [u64]) {
  require before.size == 2 * after.size
  require every j in 0..after.size { after[j] == before[2 * j] + before[2 * j + 1] }
  claim after.sum() == before.sum()

  if after.size > 0 {
    halves_add_up(before[..before.size - 2], after[..after.size - 1])
  }
}
