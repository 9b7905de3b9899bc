// Searches for the cheapest way to rebuild a block.
//
// Given one equation for the block, every other is that one plus multiples of the spare equations.
// Finding the cheapest is NP-hard, so this is a branch-and-bound search with a limit on its tries.
import ./equations { Equation, all_hold, holds, none_mention }
import ./layout { Layout }

// Costs compare field by field, so one fetch from another rack outweighs any number of reads.
pub data Cost { fetches: Int = 0, reads: Int = 0 }

pub Cost is Ordered

// The block to rebuild, and for each block, whether it can be read there without a fetch.
pub data Goal { block: Size, is_at_hand: List<Bool> }

pub fn Goal.cost(self, equation: [Int]) -> Cost {
  var cost = Cost {}
  for block, coefficient in equation {
    if coefficient != 0 and block != @block { cost = @with_read(cost, block) }
  }

  cost
}

fn Goal.with_read(self, cost: Cost, block: Size) -> Cost {
  fetches = if @is_at_hand[block] { cost.fetches } else { cost.fetches + 1 }
  Cost { fetches, reads: cost.reads + 1 }
}

pub type Search {
  pub readonly best: Equation,
  pub readonly stopped_early: Bool = false,  // If so, there may be a cheaper equation than `best`.
  best_cost: Cost,
  tries_left: Int,
}

pub fn search(layout: Layout, goal: Goal, start: [Int], spares: [Equation], tries: Int) -> Search {
  proved require holds(layout, start) and all_hold(layout, spares)
  claim holds(layout, result.best)
  claim every block in 0..start.size {
    if none_mention(spares, block) { result.best[block] == start[block] }
  }

  var state = Search { best: start, best_cost: goal.cost(start), tries_left: tries }
  state.explore(layout, goal, start, spares, Kept { is_kept: List.filled(start.size, false) })
  state
}

// The reads that a branch of the search has settled on. Nothing new in that branch costs less.
type Kept { is_kept: List<Bool>, cost: Cost = Cost {} }

fn Kept.add(edit self, goal: Goal, block: Size) {
  @is_kept[block] = true
  @cost = goal.with_read(@cost, block)
}

// A cheaper equation has to do without one of this one's reads. So try to cancel each in turn, and
// keep it in the later branches, which leaves no equation in two of them.
fn Search.explore(
  edit self,
  layout: Layout,
  goal: Goal,
  equation: [Int],
  spares: [Equation],
  take kept: Kept,
) {
  proved require holds(layout, @best) and holds(layout, equation) and all_hold(layout, spares)
  claim holds(layout, @best)
  claim every block in 0..equation.size {
    if none_mention(spares, block) and (old @best)[block] == equation[block] {
      @best[block] == equation[block]
    }
  }

  cost = goal.cost(equation)
  if cost < @best_cost {
    @best = equation
    @best_cost = cost
  }

  for read in reads_to_cancel(goal, equation, spares, edit kept) {
    if kept.cost >= @best_cost { return }
    if @tries_left <= 0 {
      @stopped_early = true
      return
    }

    @tries_left -= 1
    var others = copy spares, without = copy equation
    pivot = equations.eliminate(layout, edit others, read) else panic("a spare mentions the read")
    equations.substitute(layout, edit without, pivot, read)
    @explore(layout, goal, without, others, copy kept)
    kept.add(goal, read)
  }
}

// Keeps the reads that no spare can cancel, and returns the rest. The fetches come first, so that
// even a search that stops early has dropped as many of them as one pass can.
fn reads_to_cancel(goal: Goal, equation: [Int], spares: [Equation], edit kept: Kept) -> List<Size> {
  claim every block in result { block < equation.size }

  var fetches = List<Size>(), nearby = List<Size>()
  for block, coefficient in equation {
    if coefficient == 0 or block == goal.block or kept.is_kept[block] { continue }

    if spares.all(spare => spare[block] == 0) {
      kept.add(goal, block)
    } else if goal.is_at_hand[block] {
      nearby.push(block)
    } else {
      fetches.push(block)
    }
  }

  fetches + nearby
}
