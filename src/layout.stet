// A storage layout, and what its parity equations mean. Blocks and racks are numbered by their
// positions in the layout's lists.
import ./modular { Modulus }

// A parity sums only blocks that come before it. The limit on blocks is that of graph.UnionFind,
// and `racks` is frozen so that each stripe can share it.
pub data Layout { prime: Modulus, racks: Frozen<List<Rack>>, blocks: List<Block> }
  where blocks.size <= 1 << 32 and every at, block in blocks {
    if block.sum is some(terms) {
      every term in terms { term.block < at }
    }
  }

// A full rack is passed over when new homes are chosen, and is otherwise like the rest.
pub data Rack { name: Text, is_full: Bool = false }

// A parity block holds the sum of its terms. A data block has no sum, and may hold anything.
pub data Block { name: Text, rack: Size, sum: List<Term>? }

pub data Term { weight: Int, block: Size }

// Racks and single blocks that go down together.
pub data Failure { racks: List<Size>, blocks: List<Size> = [] }

// A failure that the file lists, under its name there.
pub data ListedFailure { name: Text, failure: Failure }

pub spec fn term_value(term: Term, values: [Int]) -> Int {
  term.weight * (values.get(term.block) else 0)
}

pub spec fn weighted_sum(terms: [Term], values: [Int]) -> Int {
  terms.sum(term => term_value(term, values))
}

// A data set is a value for each block, in which the parities are right for the data.
pub spec fn is_data_set(layout: Layout, values: [Int]) -> Bool {
  values.size == layout.blocks.size and every at, block in layout.blocks {
    0 <= values[at] < layout.prime
      and if block.sum is some(terms) {
        values[at] == weighted_sum(terms, values).floor_mod(layout.prime)
      }
  }
}

// These are two data sets that no survivor tells apart.
pub spec fn look_alike(layout: Layout, missing: [Bool], one: [Int], other: [Int]) -> Bool {
  is_data_set(layout, one)
    and is_data_set(layout, other)
    and every at in 0..one.size { missing.get(at) == true or one[at] == other[at] }
}

// The survivors leave just one value that this block could have held.
pub spec fn is_determined(layout: Layout, missing: [Bool], block: Int) -> Bool {
  every one: List<Int> {
    every other: List<Int> {
      if look_alike(layout, missing, one, other) { one.get(block) == other.get(block) }
    }
  }
}

// No two data sets look alike once these blocks are gone.
pub spec fn can_spare(layout: Layout, missing: [Bool]) -> Bool {
  every one: List<Int> {
    every other: List<Int> {
      if look_alike(layout, missing, one, other) { one == other }
    }
  }
}

// The data set that every layout has.
pub spec fn zeros(layout: Layout) -> [Int] {
  claim result.size == layout.blocks.size and every value in result { value == 0 }
  claim is_data_set(layout, result)

  layout.blocks.map(_ => 0)
}

// For each block, whether the failure takes it out.
pub spec fn taken_out(layout: Layout, failure: Failure) -> [Bool] {
  range_list(0, layout.blocks.size).map(at => {
    layout.blocks.get(at) is some(block)
      and (failure.racks.has(block.rack) or failure.blocks.has(at))
  })
}

pub fn Layout.missing_after(self, failure: Failure) -> List<Bool> {
  claim result == taken_out(self, failure)

  List.filled_by(@blocks.size, at => failure.racks.has(@blocks[at].rack) or failure.blocks.has(at))
}

// They have the same blocks and sums, though a block may be in a different rack.
pub spec fn has_same_equations(one: Layout, other: Layout) -> Bool {
  one.prime == other.prime
    and one.blocks.size == other.blocks.size
    and every at, block in one.blocks {
      other.blocks[at].name == block.name and other.blocks[at].sum == block.sum
    }
}

pub proof fn homes_do_not_matter(one: Layout, other: Layout, missing: [Bool]) {
  require has_same_equations(one, other)
  claim every values: List<Int> { is_data_set(one, values) == is_data_set(other, values) }
  claim every block: Int {
    is_determined(one, missing, block) == is_determined(other, missing, block)
  }

  claim can_spare(one, missing) == can_spare(other, missing)
}

// The same blocks in these racks. `homes` has a rack for each block.
pub fn Layout.rearranged(self, racks: Frozen<List<Rack>>, homes: [Size]) -> Layout {
  require homes.size == @blocks.size
  claim has_same_equations(self, result) and result.racks == racks
  claim every at, home in homes { result.blocks[at].rack == home }

  blocks = List.filled_by(homes.size, at => Block { ..@blocks[at], rack: homes[at] })
  Layout { prime: @prime, racks, blocks }
}
