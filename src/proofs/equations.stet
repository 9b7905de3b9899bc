part of equations

// `sum` is `base` plus `factor` times `other`, reduced.
spec fn is_plus_multiple(sum: [Int], base: [Int], factor: Int, other: [Int], prime: Int) -> Bool {
  prime > 0
    and sum.size == base.size
    and sum.size == other.size
    and every at in 0..sum.size { sum[at] == (factor * other[at] + base[at]).floor_mod(prime) }
}

proof fn zeros_add_nothing(equation: [Int], values: [Int]) {
  about left_side(equation, values)
  claim if every coefficient in equation { coefficient == 0 } { left_side(equation, values) == 0 }
}

proof fn left_side_is_linear(
  sum: [Int],
  base: [Int],
  factor: Int,
  other: [Int],
  prime: Int,
  values: [Int],
) {
  require is_plus_multiple(sum, base, factor, other, prime)
  claim left_side(sum, values).floor_mod(prime)
    == (factor * left_side(other, values) + left_side(base, values)).floor_mod(prime)

  if sum.size > 0 {
    at = sum.size - 1
    left_side_is_linear(sum[..at], base[..at], factor, other[..at], prime, values)
  }
}

proof fn adding_a_multiple_holds(
  layout: Layout,
  sum: [Int],
  base: [Int],
  factor: Int,
  other: [Int],
) {
  require holds(layout, base), holds(layout, other)
  require is_plus_multiple(sum, base, factor, other, layout.prime)
  claim holds(layout, sum)

  prove every values: List<Int> {
    if is_data_set(layout, values) { left_side(sum, values).floor_mod(layout.prime) == 0 }
  } by {
    left_side_is_linear(sum, base, factor, other, layout.prime, values)
  }
}

pub proof fn left_sides_differ_by_one_block(equation: [Int], one: [Int], other: [Int], block: Int) {
  require equation.size <= one.size, one.size == other.size, block >= 0
  require every at in 0..equation.size { at == block or equation[at] == 0 or one[at] == other[at] }
  claim left_side(equation, one) - left_side(equation, other)
    == if block < equation.size { equation[block] * (one[block] - other[block]) } else { 0 }

  if equation.size > 0 {
    left_sides_differ_by_one_block(equation[..equation.size - 1], one, other, block)
  }
}

proof fn scaling_can_be_undone(
  layout: Layout,
  scaled: [Int],
  factor: Int,
  equation: [Int],
  block: Size,
) {
  require is_plus_multiple(scaled, zeros(layout), factor, equation, layout.prime)
  require block < equation.size, (factor * equation[block]).floor_mod(layout.prime) == 1
  claim every at, coefficient in equation {
    scaled[at] != 0 or coefficient.floor_mod(layout.prime) == 0
  }

  claim every values: List<Int> {
    if solves(layout, values, scaled) { solves(layout, values, equation) }
  } by {
    left_side_is_linear(scaled, zeros(layout), factor, equation, layout.prime, values)
  }
}

// Filling in a block solves its pivot, and disturbs no equation that doesn't mention it.
pub proof fn filling_in_solves(
  layout: Layout,
  values: [Int],
  pivot: [Int],
  rest: [Equation],
  block: Size,
) {
  require is_solution(layout, values, rest), all_hold(layout, rest), none_mention(rest, block)
  require fits(layout, pivot), block < pivot.size, pivot[block] == 1
  claim solves(layout, filled_in(layout, values, pivot, block), pivot)
  claim is_solution(layout, filled_in(layout, values, pivot, block), rest)

  filled = filled_in(layout, values, pivot, block)
  left_sides_differ_by_one_block(pivot, filled, values, block)
  prove every equation in rest { solves(layout, filled, equation) }
}

pub proof fn the_rest_say_all(
  layout: Layout,
  before: [Equation],
  pivot: [Int],
  rest: [Equation],
  unknown: [Bool],
  block: Size,
) {
  require say_all(layout, before, unknown), unknown.get(block) == true
  require is_elimination(layout, before, pivot, rest),
    all_hold(layout, rest),
    none_mention(rest, block)
  require fits(layout, pivot), block < pivot.size, pivot[block] == 1
  claim say_all(layout, rest, unknown)

  prove every values: List<Int> {
    if is_solution(layout, values, rest) {
      any data_set: List<Int> { is_completion(layout, unknown, values, data_set) }
    }
  } by {
    filling_in_solves(layout, values, pivot, rest, block)

    // These are part of a data set, and differ from the values only in an unknown block.
    prove is_solution(layout, filled_in(layout, values, pivot, block), before)
  }
}

pub proof fn zero_values_add_nothing(equation: [Int], values: [Int]) {
  require every value in values { value == 0 }
  claim left_side(equation, values) == 0
}

// 1 in this block, and 0 in the others.
pub spec fn one_at(layout: Layout, block: Int) -> [Int] {
  if 0 <= block < layout.blocks.size { zeros(layout).with_item_at(block, 1) } else { zeros(layout) }
}

pub proof fn one_picks_a_coefficient(layout: Layout, equation: [Int], block: Size) {
  require fits(layout, equation), block < equation.size
  claim left_side(equation, one_at(layout, block)) == equation[block]

  zero_values_add_nothing(equation, zeros(layout))
}

pub proof fn an_unmentioned_block_is_free(layout: Layout, equations: [Equation], block: Size) {
  require all_hold(layout, equations), none_mention(equations, block), block < layout.blocks.size
  claim is_solution(layout, one_at(layout, block), equations)

  prove every equation in equations { solves(layout, one_at(layout, block), equation) } by {
    one_picks_a_coefficient(layout, equation, block)
  }
}
