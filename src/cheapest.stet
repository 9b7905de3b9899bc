// Searches for the cheapest way to rebuild a block.
//
// Given one equation for the block, every other is that one plus multiples of the spare equations.
// Finding the cheapest is NP-hard, so this is a branch-and-bound search with a limit on its tries.
import ./budget { Allowance }
import ./equations {
  Equation, all_hold, filled_in, holds, is_elimination, is_solution, none_mention, solves,
}
import ./layout { Layout }

part proofs/cheapest

// Costs compare field by field, so one fetch from another rack outweighs any number of reads.
pub data Cost { fetches: Int = 0, reads: Int = 0 }

pub Cost is Ordered

pub spec fn Cost.pair(self) -> (Int, Int) { (@fetches, @reads) }

// The block to rebuild, and for each block, whether its rack holds that one, and needn't fetch it.
pub data Goal { block: Size, is_held: List<Bool> }

// How many of the blocks that are read aren't held.
pub spec fn fetch_count(is_read: [Bool], is_held: [Bool]) -> Int {
  claim 0 <= result <= is_read.size

  last = is_read.last() else return 0
  at = is_read.size - 1
  fetch_count(is_read[..at], is_held) + if last and is_held.get(at) != true { 1 } else { 0 }
}

// The fetches and the reads that it takes to read some blocks.
pub spec fn price(is_read: [Bool], is_held: [Bool]) -> (Int, Int) {
  (fetch_count(is_read, is_held), fetch_count(is_read, []))
}

// For each block, whether it's read to rebuild `block` by this equation.
pub spec fn reads_of(equation: [Int], block: Int) -> [Bool] {
  range_list(0, equation.size).map(at => equation.get(at) != 0 and at != block)
}

// No blocks that could stand in for the equation's reads cost less than this.
pub spec fn is_least(
  layout: Layout,
  goal: Goal,
  equation: [Int],
  spares: [Equation],
  least: (Int, Int),
) -> Bool {
  every is_read: List<Bool> {
    if would_do(layout, goal.block, equation, spares, is_read) {
      least <= price(is_read, goal.is_held)
    }
  }
}

// Given the spares, these blocks fix what the equation's reads add up to.
pub spec fn would_do(
  layout: Layout,
  block: Int,
  equation: [Int],
  spares: [Equation],
  is_read: [Bool],
) -> Bool {
  is_read.size == layout.blocks.size and every values: List<Int> {
    if is_solution(layout, values, spares) and is_zero_in(values, is_read, block) {
      solves(layout, values, equation)
    }
  }
}

pub spec fn is_zero_in(values: [Int], is_read: [Bool], block: Int) -> Bool {
  every at, value in values {
    if at == block or is_read.get(at) == true { value == 0 }
  }
}

pub fn Goal.cost(self, equation: [Int]) -> Cost {
  require @is_held.size == equation.size
  claim result.pair() == price(reads_of(equation, @block), @is_held)

  var cost = Cost {}
  for block, coefficient in equation {
    invariant cost.pair() == price(reads_of(equation, @block)[..block], @is_held)

    if coefficient != 0 and block != @block { cost = @with_read(cost, block) }
  }

  cost
}

fn Goal.with_read(self, cost: Cost, block: Size) -> Cost {
  fetches = if @is_held[block] { cost.fetches } else { cost.fetches + 1 }
  Cost { fetches, reads: cost.reads + 1 }
}

pub type Search {
  pub readonly best: Equation,
  pub readonly stopped_early: Bool = false,  // If so, there may be a cheaper equation than `best`.
  best_cost: Cost,
  pub readonly allowance: Allowance,
}

// It works on the spares in place, and puts them back. A copy at each level of the search would
// take memory in proportion to the cube of the stripe's width.
pub fn search(
  layout: Layout,
  goal: Goal,
  start: [Int],
  edit spares: List<Equation>,
  allowance: Allowance,
) -> Search {
  proved require holds(layout, start) and all_hold(layout, spares)
  proved require goal.is_held.size == start.size
  claim holds(layout, result.best)
    and result.allowance.limit == allowance.limit
    and spares == old spares
  claim every block in 0..start.size {
    if none_mention(spares, block) { result.best[block] == start[block] }
  }

  claim if not result.stopped_early {
    is_least(layout, goal, start, spares, price(reads_of(result.best, goal.block), goal.is_held))
  }

  var state = Search { best: start, best_cost: goal.cost(start), allowance }
  state.explore(layout, goal, start, edit spares, RequiredReads {
    is_required: List.filled(start.size, false),
  })

  state
}

// The reads that a branch of the search won't try to cancel. Nothing new in that branch costs less.
type RequiredReads { is_required: List<Bool>, cost: Cost = Cost {} }

fn RequiredReads.add(edit self, goal: Goal, block: Size) {
  proved require is_priced(self, goal)
    and @is_required.get(block) == false
    and block < goal.is_held.size
  claim is_priced(self, goal) and @is_required == (old @is_required).with_item_at(block, true)

  @is_required[block] = true
  @cost = goal.with_read(@cost, block)
}

// A cheaper equation has to do without one of this one's reads. So try to cancel each in turn, and
// require it in the later branches, which leaves no equation in two of them.
fn Search.explore(
  edit self,
  layout: Layout,
  goal: Goal,
  equation: [Int],
  edit spares: List<Equation>,
  take required: RequiredReads,
) {
  decreases spares.size
  proved require goal.is_held.size == equation.size
  proved require holds(layout, @best) and holds(layout, equation) and all_hold(layout, spares)
  proved require @knows_cost(goal)
    and is_priced(required, goal)
    and required.is_required.size == equation.size
  claim @allowance.limit == old @allowance.limit and @allowance.used >= old @allowance.used
  claim spares == old spares
  claim holds(layout, @best) and @knows_cost(goal) and @best_cost.pair() <= (old @best_cost).pair()
  claim if not @stopped_early {
    not old @stopped_early
      and is_settled(layout, goal, equation, spares, old required.is_required, @best_cost)
  }

  claim every block in 0..equation.size {
    if none_mention(spares, block) and (old @best)[block] == equation[block] {
      @best[block] == equation[block]
    }
  }

  cost = goal.cost(equation)
  if cost < @best_cost {
    @best = equation
    @best_cost = cost
  }

  spec branch = required.is_required
  reads = reads_to_cancel(goal, equation, spares, edit required)
  proof the_uncancelable_are_needed(
    layout, goal, equation, spares, branch, required.is_required, @best_cost,
  )
  for done, read in reads {
    invariant spares == old spares
    invariant @best_cost.pair() <= cost.pair() and @best_cost.pair() <= (old @best_cost).pair()
    invariant is_priced(required, goal)
      and are_left(reads, done, reads_of(equation, goal.block), required.is_required)
    invariant if not @stopped_early {
      not old @stopped_early
        and is_narrowed(layout, goal, equation, spares, branch, required.is_required, @best_cost)
    }

    proof a_dear_branch_is_settled(
      layout, goal, equation, spares, branch, required.is_required, @best_cost,
    )
    if required.cost >= @best_cost { return }
    if @allowance.is_used_up() {
      @stopped_early = true
      return
    }

    var without = copy equation
    step = equations.eliminate(layout, edit spares, read) else panic("a spare mentions the read")
    equations.substitute(layout, edit without, step.pivot, read)
    @allowance.pay_for(step, without)
    proof canceling_leaves_the_rest(
      layout,
      goal.block,
      equation,
      old spares,
      step.pivot,
      without,
      spares,
      read,
    )
    @explore(layout, goal, without, edit spares, copy required)
    equations.undo(layout, edit spares, step)
    required.add(goal, read)
  }

  proof more_reads_cost_more(reads_of(equation, goal.block), required.is_required, goal.is_held)
  proof a_dear_branch_is_settled(
    layout, goal, equation, spares, branch, required.is_required, @best_cost,
  )
}

// Requires the reads that no spare can cancel, and returns the rest. The fetches come first, so
// that even a search that stops early has dropped as many of them as one pass can.
fn reads_to_cancel(
  goal: Goal,
  equation: [Int],
  spares: [Equation],
  edit required: RequiredReads,
) -> List<Size> {
  proved require goal.is_held.size == equation.size
  proved require every spare in spares { spare.size == equation.size }
  proved require is_priced(required, goal) and required.is_required.size == equation.size
  claim is_priced(required, goal)
    and are_left(result, 0, reads_of(equation, goal.block), required.is_required)
  claim every block in result { not none_mention(spares, block) }
  claim adds_uncancelable(goal, equation, spares, old required.is_required, required.is_required)

  var fetches = List<Size>(), nearby = List<Size>()
  for block, coefficient in equation {
    invariant every at: Size {
      is_left =
        at < block and equation[at] != 0 and at != goal.block and not required.is_required[at]
      fetches.has(at) == (is_left and goal.is_held.get(at) != true)
        and nearby.has(at) == (is_left and goal.is_held.get(at) == true)
    }

    if coefficient == 0 or block == goal.block or required.is_required[block] { continue }

    if spares.all(spare => spare[block] == 0) {
      required.add(goal, block)
    } else if goal.is_held[block] {
      nearby.push(block)
    } else {
      fetches.push(block)
    }
  }

  fetches + nearby
}
