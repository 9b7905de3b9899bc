part of cheapest

spec fn is_priced(required: RequiredReads, goal: Goal) -> Bool {
  required.cost.pair() == price(required.is_required, goal.is_held)
}

spec fn Search.knows_cost(self, goal: Goal) -> Bool {
  @best_cost.pair() == price(reads_of(@best, goal.block), goal.is_held)
}

spec fn is_within(fewer: [Bool], more: [Bool]) -> Bool {
  fewer.size == more.size and every at in 0..fewer.size { more[at] or not fewer[at] }
}

// From `done` on, `reads` lists each block that's read and not yet required, once.
spec fn are_left(reads: [Size], done: Size, is_read: [Bool], is_required: [Bool]) -> Bool {
  is_read.size == is_required.size
    and (every later in 0..reads.size {
      every earlier in 0..later { reads[earlier] != reads[later] }
    })
    and (every at in done..reads.size {
      is_read.get(reads[at]) == true and is_required.get(reads[at]) == false
    })
    and every block in 0..is_read.size {
      if is_read[block] and not is_required[block] {
        any at in done..reads.size { reads[at] == block }
      }
    }
}

// All that's newly required is reads that no spare can cancel.
spec fn adds_uncancelable(
  goal: Goal,
  equation: [Int],
  spares: [Equation],
  branch: [Bool],
  is_required: [Bool],
) -> Bool {
  branch.size == is_required.size and every at in 0..is_required.size {
    if is_required[at] and not branch[at] {
      at != goal.block and equation.get(at) != 0 and none_mention(spares, at)
    }
  }
}

// These reads are in the branch, would do, and cost less than the best so far.
spec fn is_better(
  layout: Layout,
  goal: Goal,
  equation: [Int],
  spares: [Equation],
  branch: [Bool],
  best: Cost,
  is_read: [Bool],
) -> Bool {
  would_do(layout, goal.block, equation, spares, is_read)
    and is_within(branch, is_read)
    and price(is_read, goal.is_held) < best.pair()
}

spec fn is_settled(
  layout: Layout,
  goal: Goal,
  equation: [Int],
  spares: [Equation],
  branch: [Bool],
  best: Cost,
) -> Bool {
  every is_read: List<Bool> {
    not is_better(layout, goal, equation, spares, branch, best, is_read)
  }
}

// Anything better reads all that's required.
spec fn is_narrowed(
  layout: Layout,
  goal: Goal,
  equation: [Int],
  spares: [Equation],
  branch: [Bool],
  is_required: [Bool],
  best: Cost,
) -> Bool {
  every is_read: List<Bool> {
    if is_better(layout, goal, equation, spares, branch, best, is_read) {
      is_within(is_required, is_read)
    }
  }
}

proof fn no_reads_are_free(is_read: [Bool], is_held: [Bool]) {
  about fetch_count(is_read, is_held)
  claim if every each in is_read { not each } { fetch_count(is_read, is_held) == 0 }
}

proof fn more_reads_cost_more(fewer: [Bool], more: [Bool], is_held: [Bool]) {
  require is_within(fewer, more)
  claim fetch_count(fewer, is_held) <= fetch_count(more, is_held)
  claim fetch_count(fewer, []) <= fetch_count(more, [])

  if fewer.size > 0 {
    more_reads_cost_more(fewer[..fewer.size - 1], more[..more.size - 1], is_held)
  }
}

proof fn a_dear_branch_is_settled(
  layout: Layout,
  goal: Goal,
  equation: [Int],
  spares: [Equation],
  branch: [Bool],
  is_required: [Bool],
  best: Cost,
) {
  claim if is_narrowed(layout, goal, equation, spares, branch, is_required, best)
      and best.pair() <= price(is_required, goal.is_held) {
    is_settled(layout, goal, equation, spares, branch, best)
  }
}

// If no spare mentions a read, that block can change by itself, so nothing can stand in for it.
proof fn a_free_read_is_needed(
  layout: Layout,
  block: Int,
  equation: [Int],
  spares: [Equation],
  is_read: [Bool],
  read: Size,
) {
  require holds(layout, equation), all_hold(layout, spares), read < equation.size
  claim if would_do(layout, block, equation, spares, is_read)
      and read != block
      and equation[read] != 0
      and none_mention(spares, read) {
    is_read[read]
  } by {
    equations.one_picks_a_coefficient(layout, equation, read)
  }
}

proof fn the_uncancelable_are_needed(
  layout: Layout,
  goal: Goal,
  equation: [Int],
  spares: [Equation],
  branch: [Bool],
  is_required: [Bool],
  best: Cost,
) {
  require holds(layout, equation), all_hold(layout, spares), branch.size == equation.size
  require adds_uncancelable(goal, equation, spares, branch, is_required)
  claim is_narrowed(layout, goal, equation, spares, branch, is_required, best)

  prove every is_read: List<Bool> {
    if is_better(layout, goal, equation, spares, branch, best, is_read) {
      is_within(is_required, is_read)
    }
  } by {
    prove every at in 0..is_required.size { is_read[at] or not is_required[at] } by {
      a_free_read_is_needed(layout, goal.block, equation, spares, is_read, at)
    }
  }
}

// Reads that do without one block still do once it's canceled.
proof fn canceling_leaves_the_rest(
  layout: Layout,
  block: Int,
  equation: [Int],
  spares: [Equation],
  pivot: [Int],
  without: [Int],
  others: [Equation],
  read: Size,
) {
  require holds(layout, pivot),
    pivot.get(read) == 1,
    holds(layout, without),
    without.get(read) == 0,
    read != block
  require is_elimination(layout, spares, pivot, others),
    all_hold(layout, others),
    none_mention(others, read)
  require every values: List<Int> {
    if solves(layout, values, pivot) {
      solves(layout, values, without) == solves(layout, values, equation)
    }
  }

  claim every is_read: List<Bool> {
    if would_do(layout, block, equation, spares, is_read) and not is_read[read] {
      would_do(layout, block, without, others, is_read)
    }
  } by {
    prove every values: List<Int> {
      if is_solution(layout, values, others) and is_zero_in(values, is_read, block) {
        solves(layout, values, without)
      }
    } by {
      equations.filling_in_solves(layout, values, pivot, others, read)
      filled = filled_in(layout, values, pivot, read)
      prove is_solution(layout, filled, spares) and is_zero_in(filled, is_read, block)
      prove solves(layout, filled, without)
      equations.left_sides_differ_by_one_block(without, filled, values, read)
    }
  }
}
