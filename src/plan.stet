// A plan for repair, and what it takes for one to be right.
import ./cheapest
import ./layout { Layout, can_spare, is_determined, look_alike, zeros }
import ./loss { Loss }
import ./recipe { Recipe, does_read, is_exact }
import ./sparse
import ./traffic

part proofs/plan

pub data Plan {
  recipes: List<Recipe>,  // in the order to run them
  loss: Loss,
}

// A parity is never lost without some data, as guarantees.stet proves.
pub fn Plan.loses_data(self) -> Bool { not @loss.blocks.is_empty() }

pub spec fn is_rebuilt(recipes: [Recipe], block: Int) -> Bool {
  any recipe in recipes { recipe.block == block }
}

// The block survived, or one of these recipes rebuilt it.
pub spec fn is_available(missing: [Bool], recipes: [Recipe], block: Int) -> Bool {
  missing.get(block) == false or is_rebuilt(recipes, block)
}

// Each recipe rebuilds a block that isn't there yet, from blocks that are.
pub spec fn can_run_in_order(missing: [Bool], recipes: [Recipe]) -> Bool {
  every step, recipe in recipes {
    not is_available(missing, recipes[..step], recipe.block)
      and every term in recipe.terms { is_available(missing, recipes[..step], term.block) }
  }
}

pub spec fn read_by(layout: Layout, step: Recipe) -> [Bool] {
  range_list(0, layout.blocks.size).map(block => does_read(step, block))
}

pub spec fn unknown_after(missing: [Bool], earlier: [Recipe]) -> [Bool] {
  range_list(0, missing.size).map(block => not is_available(missing, earlier, block))
}

// These are known blocks, from which some method could rebuild that one.
pub spec fn could_rebuild(layout: Layout, unknown: [Bool], is_read: [Bool], block: Int) -> Bool {
  is_read.size == unknown.size
    and (every at in 0..unknown.size { not (is_read[at] and unknown[at]) })
    and is_determined(layout, is_read.map(each => not each), block)
}

// After the earlier recipes, nothing could rebuild its block with fewer fetches, or with as many
// fetches and fewer reads.
pub spec fn has_no_cheaper(
  layout: Layout,
  unknown: [Bool],
  earlier: [Recipe],
  step: Recipe,
) -> Bool {
  block = layout.blocks.get(step.block) else return false
  held = traffic.held_in(layout, earlier, block.rack)
  every is_read: List<Bool> {
    if could_rebuild(layout, unknown, is_read, step.block) {
      cheapest.price(read_by(layout, step), held) <= cheapest.price(is_read, held)
    }
  }
}

pub spec fn are_as_cheap_as_marked(layout: Layout, missing: [Bool], recipes: [Recipe]) -> Bool {
  every at, step in recipes {
    if step.is_cheapest {
      has_no_cheaper(layout, unknown_after(missing, recipes[..at]), recipes[..at], step)
    }
  }
}

// The recipes are exact and can be run, and just the blocks that they leave out are shown to be
// lost.
pub spec fn is_plan_for(layout: Layout, missing: [Bool], planned: Plan) -> Bool {
  (every recipe in planned.recipes { is_exact(layout, recipe) })
    and can_run_in_order(missing, planned.recipes)
    and are_as_cheap_as_marked(layout, missing, planned.recipes)
    and loss.is_shown(layout, planned.loss)
    and every block in 0..missing.size {
      planned.loss.blocks.has(block) == not is_available(missing, planned.recipes, block)
    }
}
