// The evidence that blocks are lost.
import ./equations { Pivot }
import ./layout { Layout, is_data_set }
import ./modular

pub data Loss {
  blocks: List<Size>,
  lookalikes: List<List<Int>>,  // data sets that differ only in those blocks
}

pub spec fn two_differ_at(sets: [List<Int>], block: Int) -> Bool {
  any other in sets { other.get(block) != sets[0].get(block) }
}

// The lookalikes are real data sets, no block that's left tells them apart, and each lost one
// would.
pub spec fn is_shown(layout: Layout, loss: Loss) -> Bool {
  (every values in loss.lookalikes { is_data_set(layout, values) })
    and every block in 0..layout.blocks.size {
      two_differ_at(loss.lookalikes, block) == loss.blocks.has(block)
    }
}

// Declares the unknown blocks lost. That's a bug, and panics, if any of them could be rebuilt.
pub fn declare(layout: Layout, unknown: [Bool]) -> Loss {
  require unknown.size == layout.blocks.size
  claim is_shown(layout, result)
  claim every block: Size { result.blocks.has(block) == (unknown.get(block) == true) }

  pivots = equations.reduce(layout, unknown).pivots
  var blocks = List<Size>(), lookalikes: List<List<Int>> = [List.filled(unknown.size, 0)]
  for block, is_unknown in unknown {
    invariant every at: Size { blocks.has(at) == (at < block and unknown[at]) }

    if not is_unknown { continue }
    blocks.push(block)
    if not varies(lookalikes, block) {
      lookalikes.push(lookalike_of_zeros(layout, pivots, unknown, block))
    }
  }

  if not is_evidence(layout, lookalikes, unknown) { panic("the evidence of a loss is wrong") }
  Loss { blocks, lookalikes }
}

// A data set that has 0 in every known block, but not in this one. It sets one free unknown to 1,
// and the pivots give the rest.
fn lookalike_of_zeros(layout: Layout, pivots: [Pivot], unknown: [Bool], block: Size) -> List<Int> {
  free = free_unknown_behind(pivots, unknown, block)
  var values = List.filled(layout.blocks.size, 0)
  values[free] = 1
  for pivot in pivots {
    values[pivot.block] = modular.negate(pivot.equation[free], layout.prime)
  }

  values
}

// The block itself if it has no pivot, or else an unknown that its pivot depends on.
fn free_unknown_behind(pivots: [Pivot], unknown: [Bool], block: Size) -> Size {
  pivot = pivots.first_where(each => each.block == block) else return block
  for other, coefficient in pivot.equation {
    if unknown[other] and other != block and coefficient != 0 { return other }
  }

  panic("a block that can be rebuilt was left unknown")
}

fn is_evidence(layout: Layout, lookalikes: [List<Int>], unknown: [Bool]) -> Bool {
  claim if result {
    (every values in lookalikes { is_data_set(layout, values) })
      and every block in 0..unknown.size { two_differ_at(lookalikes, block) == unknown[block] }
  }

  for block, is_unknown in unknown {
    if varies(lookalikes, block) != is_unknown { return false }
  }

  lookalikes.all(values => layout.accepts(values))
}

fn varies(sets: [List<Int>], block: Size) -> Bool {
  claim result == two_differ_at(sets, block)

  sets.any(other => other.get(block) != sets[0].get(block))
}
