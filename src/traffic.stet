// What recipes move between racks. A block is rebuilt in its own rack, and a rack keeps what it has
// fetched until the repair is over.
import ./layout { Layout }
import ./recipe { Recipe }

// For each block, whether the rack can read it without fetching it, once these recipes have run.
pub fn at_hand(layout: Layout, earlier: [Recipe], rack: Size) -> List<Bool> {
  var is_at_hand = layout.blocks.map(block => block.rack == rack)
  for recipe in earlier {
    if layout.blocks[recipe.block].rack != rack { continue }
    for term in recipe.terms { is_at_hand[term.block] = true }
  }

  is_at_hand
}

// The blocks that a recipe has to fetch from other racks.
pub fn fetches(layout: Layout, earlier: [Recipe], recipe: Recipe) -> List<Size> {
  is_at_hand = at_hand(layout, earlier, layout.blocks[recipe.block].rack)
  recipe.terms.map(term => term.block).filter(block => not is_at_hand[block])
}

// How many blocks one rack sends to another.
pub data Flow { from: Size, to: Size, blocks: Int }

pub fn flows(layout: Layout, recipes: [Recipe]) -> List<Flow> {
  var counts = Map<(Size, Size), Int>()
  for step, recipe in recipes {
    for block in fetches(layout, recipes[..step], recipe) {
      counts.increment((layout.blocks[block].rack, layout.blocks[recipe.block].rack))
    }
  }

  counts
    .map(((from, to), blocks) => Flow { from, to, blocks })
    .sorted_by(flow => (flow.to, flow.from))
}
