part of plan

proof fn a_recipe_determines_its_block(layout: Layout, missing: [Bool], step: Recipe) {
  require is_exact(layout, step)
  require every term in step.terms { is_determined(layout, missing, term.block) }
  claim is_determined(layout, missing, step.block)
}

// Each recipe reads only what the survivors determine, so they determine its block too.
proof fn the_rebuilt_are_determined(layout: Layout, missing: [Bool], planned: Plan, count: Size) {
  require is_plan_for(layout, missing, planned), count <= planned.recipes.size
  claim every block: Int {
    if is_available(missing, planned.recipes[..count], block) {
      is_determined(layout, missing, block)
    }
  }

  if count > 0 {
    the_rebuilt_are_determined(layout, missing, planned, count - 1)
    a_recipe_determines_its_block(layout, missing, planned.recipes[count - 1])
  }
}

pub proof fn a_plan_saves_all_that_can_be(layout: Layout, missing: [Bool], planned: Plan) {
  require missing.size == layout.blocks.size, is_plan_for(layout, missing, planned)
  claim every block in 0..missing.size {
    is_available(missing, planned.recipes, block) == is_determined(layout, missing, block)
  }

  claim can_spare(layout, missing) == planned.loss.blocks.is_empty()

  the_rebuilt_are_determined(layout, missing, planned, planned.recipes.size)
  prove every set in planned.loss.lookalikes {
    look_alike(layout, missing, sparse.in_full(layout, set), zeros(layout))
  }

  if planned.loss.blocks.first() is some(lost) { prove not is_determined(layout, missing, lost) }
}
