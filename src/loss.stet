// The evidence that blocks are lost.
import ./equations { Pivot, Reduced, is_reduced, is_solution, left_side, one_at, solves }
import ./layout { Layout, is_data_set, look_alike, zeros }
import ./modular
import ./sparse { Sparse, in_full, is_tidy, value_at }

part proofs/loss

pub data Loss {
  blocks: List<Size>,
  lookalikes: List<Sparse>,  // data sets that differ only in those blocks
}

pub spec fn two_differ_at(sets: [Sparse], block: Int) -> Bool {
  any other in sets { value_at(other, block) != value_at(sets[0], block) }
}

// The lookalikes are real data sets, starting with the zeros. No block that's left tells them
// apart, and each lost one would.
pub spec fn is_shown(layout: Layout, loss: Loss) -> Bool {
  loss.lookalikes.first() is some([])
    and (every block in loss.blocks { block < layout.blocks.size })
    and (every set in loss.lookalikes {
      is_tidy(layout, set) and is_data_set(layout, in_full(layout, set))
    })
    and every block in 0..layout.blocks.size {
      two_differ_at(loss.lookalikes, block) == loss.blocks.has(block)
    }
}

// Each pivot mentions a second unknown, so none of them gives a recipe.
pub spec fn is_stuck(pivots: [Pivot], unknown: [Bool]) -> Bool {
  every pivot in pivots {
    any other in 0..unknown.size {
      unknown[other] and other != pivot.block and pivot.equation.get(other) != 0
    }
  }
}

// Declares the unknown blocks lost, once none of them can be rebuilt.
pub fn declare(layout: Layout, unknown: [Bool], reduced: Reduced) -> Loss {
  proved require is_reduced(layout, unknown, reduced) and is_stuck(reduced.pivots, unknown)
  claim never panics
  claim is_shown(layout, result)
  claim every block: Size { result.blocks.has(block) == (unknown.get(block) == true) }

  var blocks = List<Size>(), lookalikes: List<Sparse> = [[]]
  var varies = List.filled(unknown.size, false)
  for block, is_unknown in unknown {
    invariant every at: Size { blocks.has(at) == (at < block and unknown[at]) }
    invariant lookalikes.first() is some([]) and every set in lookalikes {
      is_tidy(layout, set) and look_alike(layout, unknown, in_full(layout, set), zeros(layout))
    }

    invariant every at, is_varied in varies { is_varied == two_differ_at(lookalikes, at) }
    invariant every at in 0..block {
      if unknown[at] { two_differ_at(lookalikes, at) }
    }

    if not is_unknown { continue }
    blocks.push(block)
    if varies[block] { continue }

    values = lookalike_of_zeros(layout, reduced, unknown, block)
    varies = List.filled_by(values.size, at => varies[at] or values[at] != 0)
    lookalikes.push(sparse.of(layout, values))
  }

  Loss { blocks, lookalikes }
}

// A data set that has 0 in every known block, but not in this one. It sets one free unknown to 1,
// and the pivots give the rest.
fn lookalike_of_zeros(layout: Layout, reduced: Reduced, unknown: [Bool], block: Size) -> List<Int> {
  proved require is_reduced(layout, unknown, reduced) and is_stuck(reduced.pivots, unknown)
  proved require unknown.get(block) == true
  claim look_alike(layout, unknown, result, zeros(layout)) and result[block] != 0

  pivots = reduced.pivots
  free = free_unknown_behind(pivots, unknown, block)

  // No pivot mentions another's block, so this unknown has no pivot, and keeps its 1.
  prove every pivot in pivots { pivot.block != free }
  var values = List.filled(layout.blocks.size, 0)
  values[free] = 1
  proof start_from_one(layout, reduced, unknown, values, free)
  for done, pivot in pivots {
    invariant is_solved_until(layout, reduced, unknown, values, free, done)

    spec before = values
    values[pivot.block] = modular.negate(pivot.equation[free], layout.prime)
    proof one_more_is_solved(layout, reduced, unknown, before, values, free, done)
  }

  values
}

// The block itself if it has no pivot, or else an unknown that its pivot depends on.
fn free_unknown_behind(pivots: [Pivot], unknown: [Bool], block: Size) -> Size {
  pivot = pivots.first_where(each => each.block == block) else return block
  for other, coefficient in pivot.equation {
    if unknown[other] and other != block and coefficient != 0 { return other }
  }

  panic("a block that can be rebuilt was left unknown")
}
