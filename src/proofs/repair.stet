part of repair

proof fn a_recipe_determines_its_block(layout: Layout, missing: [Bool], step: Recipe) {
  require is_exact(layout, step)
  require every term in step.terms { is_determined(layout, missing, term.block) }
  claim is_determined(layout, missing, step.block)
}

// Each recipe reads only what the survivors determine, so they determine its block too.
proof fn the_rebuilt_are_determined(layout: Layout, missing: [Bool], planned: Plan, count: Size) {
  require is_plan_for(layout, missing, planned), count <= planned.recipes.size
  claim every block: Int {
    if is_available(missing, planned.recipes[..count], block) {
      is_determined(layout, missing, block)
    }
  }

  if count > 0 {
    the_rebuilt_are_determined(layout, missing, planned, count - 1)
    a_recipe_determines_its_block(layout, missing, planned.recipes[count - 1])
  }
}

pub proof fn a_plan_saves_all_that_can_be(layout: Layout, missing: [Bool], planned: Plan) {
  require missing.size == layout.blocks.size, is_plan_for(layout, missing, planned)
  claim every block in 0..missing.size {
    is_available(missing, planned.recipes, block) == is_determined(layout, missing, block)
  }

  claim can_spare(layout, missing) == planned.loss.blocks.is_empty()

  the_rebuilt_are_determined(layout, missing, planned, planned.recipes.size)
  prove every set in planned.loss.lookalikes {
    look_alike(layout, missing, sparse.in_full(layout, set), zeros(layout))
  }

  if planned.loss.blocks.first() is some(lost) { prove not is_determined(layout, missing, lost) }
}

// Values that solve the spares are part of a data set. If they're 0 in all that's read, then so is
// the block, since those reads can't tell that data set from the zeros.
proof fn the_search_covers_every_method(
  layout: Layout,
  unknown: [Bool],
  equation: [Int],
  spares: [Equation],
  block: Size,
) {
  require holds(layout, equation),
    is_sole_unknown(equation, unknown, block),
    say_all(layout, spares, unknown)
  claim every is_read: List<Bool> {
    if could_rebuild(layout, unknown, is_read, block) {
      would_do(layout, block, equation, spares, is_read)
    }
  } by {
    prove every values: List<Int> {
      if is_solution(layout, values, spares) and is_zero_in(values, is_read, block) {
        solves(layout, values, equation)
      }
    } by {
      prove every data_set: List<Int> {
        if is_completion(layout, unknown, values, data_set) { solves(layout, values, equation) }
      } by {
        prove look_alike(layout, is_read.map(each => not each), data_set, zeros(layout))
        prove data_set[block] == 0
        equations.left_sides_differ_by_one_block(equation, values, data_set, block)
      }
    }
  }
}
