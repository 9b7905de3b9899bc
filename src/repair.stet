// Works out what can be rebuilt after a failure, and in what order.
import ./equations { Equation, all_hold, holds, none_mention }
import ./layout { Layout }
import ./loss { Loss }
import ./recipe { Recipe, is_exact }

pub data Plan {
  recipes: List<Recipe>,  // in the order to run them
  loss: Loss,
}

// The data fixes every parity, so a parity is never lost without some data.
pub fn Plan.loses_data(self) -> Bool { not @loss.blocks.is_empty() }

pub spec fn is_rebuilt(recipes: [Recipe], block: Int) -> Bool {
  any recipe in recipes { recipe.block == block }
}

// The block survived, or one of these recipes rebuilt it.
pub spec fn is_available(missing: [Bool], recipes: [Recipe], block: Int) -> Bool {
  missing.get(block) == false or is_rebuilt(recipes, block)
}

// Each recipe rebuilds a block that isn't there yet, from blocks that are.
pub spec fn can_run_in_order(missing: [Bool], recipes: [Recipe]) -> Bool {
  every step, recipe in recipes {
    not is_available(missing, recipes[..step], recipe.block)
      and every term in recipe.terms { is_available(missing, recipes[..step], term.block) }
  }
}

// `missing` says, for each block, whether the failure took it out.
pub fn plan(layout: Layout, missing: [Bool]) -> Plan {
  require missing.size == layout.blocks.size
  claim every recipe in result.recipes { is_exact(layout, recipe) }
  claim can_run_in_order(missing, result.recipes)
  claim loss.is_shown(layout, result.loss)
  claim every block in 0..missing.size {
    result.loss.blocks.has(block) == not is_available(missing, result.recipes, block)
  }

  var unknown = copy missing, recipes = List<Recipe>()
  loop {
    invariant unknown.size == missing.size
    invariant every block in 0..missing.size {
      unknown[block] == not is_available(missing, recipes, block)
    }

    invariant every recipe in recipes { is_exact(layout, recipe) }
    invariant can_run_in_order(missing, recipes)

    next = next_recipe(layout, unknown) else break
    unknown[next.block] = false
    recipes.push(next)
  }

  Plan { recipes, loss: loss.declare(layout, unknown) }
}

// Returns none if the known blocks determine none of the unknown ones.
fn next_recipe(layout: Layout, unknown: [Bool]) -> Recipe? {
  proved require unknown.size == layout.blocks.size
  claim if result is some(next) {
    is_exact(layout, next)
      and unknown.get(next.block) == true
      and every term in next.terms { unknown.get(term.block) == false }
  }

  for pivot in equations.reduce(layout, unknown).pivots {
    if sole_unknown(pivot.equation, unknown) is some(block) {
      return recipe.from_equation(layout, pivot.equation, block)
    }
  }

  none
}

// The unknown block that an equation mentions, if there's just one.
fn sole_unknown(equation: [Int], unknown: [Bool]) -> Size? {
  require equation.size == unknown.size
  claim if result is some(block) {
    block < unknown.size
      and every at in 0..unknown.size { (unknown[at] and equation[at] != 0) == (at == block) }
  }

  var found: Size? = none
  for at, coefficient in equation {
    if unknown[at] and coefficient != 0 {
      if found is not none { return none }
      found = at
    }
  }

  found
}
