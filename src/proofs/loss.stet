part of loss

// The values solve the spares and the first `done` pivots. In the other pivots, only the free
// unknown counts so far.
spec fn is_solved_until(
  layout: Layout,
  reduced: Reduced,
  unknown: [Bool],
  values: [Int],
  free: Size,
  done: Int,
) -> Bool {
  is_solution(layout, values, reduced.spares)
    and values.get(free) == 1
    and (every at, value in values { unknown.get(at) == true or value == 0 })
    and every row, pivot in reduced.pivots {
      weight = pivot.equation.get(free) else 0
      value = if row < done { (-weight).floor_mod(layout.prime) } else { 0 }
      values.get(pivot.block) == value and left_side(pivot.equation, values) == weight + value
    }
}

proof fn start_from_one(
  layout: Layout,
  reduced: Reduced,
  unknown: [Bool],
  values: [Int],
  free: Size,
) {
  require is_reduced(layout, unknown, reduced), values == one_at(layout, free)
  require unknown.get(free) == true, every pivot in reduced.pivots { pivot.block != free }
  claim is_solved_until(layout, reduced, unknown, values, free, 0)

  equations.an_unmentioned_block_is_free(layout, reduced.spares, free)
  prove every pivot in reduced.pivots {
    left_side(pivot.equation, values) == pivot.equation[free]
  } by {
    equations.one_picks_a_coefficient(layout, pivot.equation, free)
  }
}

// Only its own pivot mentions the block that's set, so nothing that was solved is disturbed.
proof fn one_more_is_solved(
  layout: Layout,
  reduced: Reduced,
  unknown: [Bool],
  before: [Int],
  values: [Int],
  free: Size,
  done: Size,
) {
  require is_reduced(layout, unknown, reduced), done < reduced.pivots.size
  require is_solved_until(layout, reduced, unknown, before, free, done)

  spec next = reduced.pivots[done]

  require values == before.with_item_at(next.block, (-next.equation[free]).floor_mod(layout.prime))

  claim is_solved_until(layout, reduced, unknown, values, free, done + 1)

  prove every spare in reduced.spares { solves(layout, values, spare) } by {
    equations.left_sides_differ_by_one_block(spare, values, before, next.block)
  }

  prove every row, pivot in reduced.pivots {
    left_side(pivot.equation, values)
      == left_side(pivot.equation, before) + if row == done { values[next.block] } else { 0 }
  } by {
    equations.left_sides_differ_by_one_block(pivot.equation, values, before, next.block)
  }
}
