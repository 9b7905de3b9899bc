// A recipe for rebuilding one block.
import ./equations { holds, left_side }
import ./layout { Layout, Term, is_data_set, weighted_sum }

// The block is the sum of the terms, modulo the layout's prime.
pub data Recipe {
  block: Size,
  terms: List<Term>,
  is_cheapest: Bool = false,  // whether a search has ruled out any cheaper one
}

// Whatever data the layout stores, the recipe gives what its block held.
pub spec fn is_exact(layout: Layout, recipe: Recipe) -> Bool {
  every values: List<Int> {
    if is_data_set(layout, values) {
      values.get(recipe.block) == weighted_sum(recipe.terms, values).floor_mod(layout.prime)
    }
  }
}

pub spec fn does_read(recipe: Recipe, block: Int) -> Bool {
  any term in recipe.terms { term.block == block }
}

// Every block that they name is one of the layout's.
pub spec fn are_for(layout: Layout, recipes: [Recipe]) -> Bool {
  every recipe in recipes {
    recipe.block < layout.blocks.size
      and every term in recipe.terms { term.block < layout.blocks.size }
  }
}

// Solves an equation for one of its blocks, and moves the others to the right side.
pub fn from_equation(layout: Layout, equation: [Int], block: Size) -> Recipe {
  proved require block < layout.blocks.size and holds(layout, equation) and equation[block] != 0
  claim result.block == block and is_exact(layout, result)
  claim every term in result.terms {
    term.block != block and term.block < equation.size and equation[term.block] != 0
  }

  claim every at, coefficient in equation {
    does_read(result, at) == (coefficient != 0 and at != block)
  }

  solved = equations.solve_for(layout, equation, block)
  var terms = List<Term>()
  for at, coefficient in solved {
    invariant every values: List<Int> {
      left_side(solved[..at], values) + weighted_sum(terms, values)
        == if block < at { values.get(block) else 0 } else { 0 }
    }

    if at != block and coefficient != 0 { terms.push(Term { weight: -coefficient, block: at }) }
  }

  Recipe { block, terms }
}
