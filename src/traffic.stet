// What recipes move between racks. A block is rebuilt in its own rack. A rack holds its own blocks,
// and until the repair is over, a copy of each that it has fetched.
import ./layout { Layout }
import ./recipe { Recipe, does_read }

// For each block, whether the rack can read it without fetching it, once these recipes have run.
pub spec fn held_in(layout: Layout, earlier: [Recipe], rack: Size) -> [Bool] {
  range_list(0, layout.blocks.size).map(block => is_held(layout, earlier, rack, block))
}

pub spec fn is_held(layout: Layout, earlier: [Recipe], rack: Size, block: Int) -> Bool {
  layout.blocks.get(block)?.rack == rack or any recipe in earlier {
    layout.blocks.get(recipe.block)?.rack == rack and does_read(recipe, block)
  }
}

pub fn held_blocks(layout: Layout, earlier: [Recipe], rack: Size) -> List<Bool> {
  claim result == held_in(layout, earlier, rack)

  var held = layout.blocks.map(block => block.rack == rack)
  for step, recipe in earlier {
    invariant held == held_in(layout, earlier[..step], rack)

    if layout.blocks[recipe.block].rack != rack { continue }
    for done, term in recipe.terms {
      invariant every block, is_there in held {
        is_there
          == (is_held(layout, earlier[..step], rack, block)
            or any at in 0..done { recipe.terms[at].block == block })
      }

      held[term.block] = true
    }
  }

  held
}

// The recipe reads this block, and its rack doesn't hold it yet.
pub spec fn does_fetch(layout: Layout, earlier: [Recipe], recipe: Recipe, block: Int) -> Bool {
  rebuilt = layout.blocks.get(recipe.block) else return false
  does_read(recipe, block) and not is_held(layout, earlier, rebuilt.rack, block)
}

// For each recipe in turn, the blocks that it has to fetch from other racks.
pub fn fetches(layout: Layout, recipes: [Recipe]) -> List<List<Size>> {
  claim result.size == recipes.size and every step, recipe in recipes {
    every block: Size {
      result[step].has(block) == does_fetch(layout, recipes[..step], recipe, block)
    }
  }

  var fetched = List<List<Size>>(), held_copies = Set<(Size, Size)>()
  for step, recipe in recipes {
    invariant fetched.size == step and every done in 0..step {
      every block: Size {
        fetched[done].has(block) == does_fetch(layout, recipes[..done], recipes[done], block)
      }
    }

    invariant every rack: Size {
      every block: Size {
        is_held(layout, recipes[..step], rack, block)
          == (layout.blocks.get(block)?.rack == rack or held_copies.has((rack, block)))
      }
    }

    rack = layout.blocks[recipe.block].rack
    needed = recipe.terms
      .map(term => term.block)
      .filter(block => layout.blocks[block].rack != rack and not held_copies.has((rack, block)))
    held_copies.extend(needed.map(block => (rack, block)))
    fetched.push(needed)
  }

  fetched
}

// How many blocks one rack sends to another.
pub data Flow { from: Size, to: Size, blocks: Int }

pub fn flows(layout: Layout, recipes: [Recipe]) -> List<Flow> {
  var counts = Map<(Size, Size), Int>()
  for step, fetched in fetches(layout, recipes) {
    for block in fetched {
      counts.increment((layout.blocks[block].rack, layout.blocks[recipes[step].block].rack))
    }
  }

  counts
    .map(((from, to), blocks) => Flow { from, to, blocks })
    .sorted_by(flow => (flow.to, flow.from))
}
