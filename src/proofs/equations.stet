part of equations

// `sum` is `base` plus `factor` times `other`, reduced.
spec fn is_combination(sum: [Int], base: [Int], factor: Int, other: [Int], prime: Int) -> Bool {
  prime > 0
    and sum.size == base.size
    and sum.size == other.size
    and every at in 0..sum.size { sum[at] == (factor * other[at] + base[at]).floor_mod(prime) }
}

proof fn zeros_add_nothing(equation: [Int], values: [Int]) {
  about left_side(equation, values)
  claim if every coefficient in equation { coefficient == 0 } { left_side(equation, values) == 0 }
}

proof fn left_side_is_linear(
  sum: [Int],
  base: [Int],
  factor: Int,
  other: [Int],
  prime: Int,
  values: [Int],
) {
  require is_combination(sum, base, factor, other, prime)
  claim left_side(sum, values).floor_mod(prime)
    == (factor * left_side(other, values) + left_side(base, values)).floor_mod(prime)

  if sum.size > 0 {
    at = sum.size - 1
    left_side_is_linear(sum[..at], base[..at], factor, other[..at], prime, values)
  }
}

proof fn combination_holds(layout: Layout, sum: [Int], base: [Int], factor: Int, other: [Int]) {
  require holds(layout, base), holds(layout, other)
  require is_combination(sum, base, factor, other, layout.prime)
  claim holds(layout, sum)

  prove every values: List<Int> {
    if is_data_set(layout, values) { left_side(sum, values).floor_mod(layout.prime) == 0 }
  } by {
    left_side_is_linear(sum, base, factor, other, layout.prime, values)
  }
}
