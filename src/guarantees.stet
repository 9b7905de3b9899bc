// Guarantees that README.md gives, and that belong to no one function. No code calls these or needs
// to: `stet prove` proves each, so removing one would leave a sentence of README.md with no proof.
import ./layout {
  Failure, Layout, ListedFailure, can_spare, has_same_equations, homes_do_not_matter, is_data_set,
  is_determined, taken_out,
}
import ./loss { is_shown }
import ./moves { is_any_up, is_moved }
import ./plan { Plan, a_plan_saves_all_that_can_be, is_plan_for }
import ./recipe { does_read, is_exact }
import ./verdict { Scope, is_all_safe }

// A parity is never lost without some data, since data sets that agree on the data agree on the
// first `count` blocks, and so on all of them.
pub proof fn the_data_fixes_the_parities(layout: Layout, one: [Int], other: [Int], count: Size) {
  require is_data_set(layout, one), is_data_set(layout, other), count <= layout.blocks.size
  require every at, block in layout.blocks { block.sum is not none or one[at] == other[at] }
  claim every at in 0..count { one[at] == other[at] }

  if count > 0 { the_data_fixes_the_parities(layout, one, other, count - 1) }
}

// With --move, a failure loses the same blocks as without it, and a plan that's made for the new
// homes is as true of the layout as it was.
pub proof fn moving_changes_no_verdict(layout: Layout, missing: [Bool], moved: Layout, plan: Plan) {
  require has_same_equations(layout, moved), missing.size == layout.blocks.size
  require is_plan_for(moved, missing, plan)
  claim (every recipe in plan.recipes { is_exact(layout, recipe) }) and is_shown(layout, plan.loss)
  claim every block in 0..missing.size {
    plan.loss.blocks.has(block) == not is_determined(layout, missing, block)
  }

  claim plan.loses_data() == not can_spare(layout, missing)

  a_plan_saves_all_that_can_be(moved, missing, plan)
  homes_do_not_matter(layout, moved, missing)
}

// With --move, while any rack is up, no recipe runs in a down rack or reads from one.
pub proof fn no_recipe_uses_a_down_rack(
  layout: Layout,
  failure: Failure,
  moved: Layout,
  plan: Plan,
) {
  require is_moved(layout, failure, moved), is_any_up(layout, failure)
  require is_plan_for(moved, taken_out(layout, failure), plan)
  claim every recipe in plan.recipes {
    every at, block in moved.blocks {
      if at == recipe.block or does_read(recipe, at) { not failure.racks.has(block.rack) }
    }
  }

  moving_changes_no_verdict(layout, taken_out(layout, failure), moved, plan)
}

// Without --move, the exit code doesn't depend on which racks are full.
pub proof fn marks_change_no_verdict(
  one: Layout,
  other: Layout,
  failures: [ListedFailure],
  scope: Scope,
) {
  require one.prime == other.prime, one.blocks == other.blocks, one.racks.size == other.racks.size
  require not scope.move
  claim is_all_safe(one, failures, scope) == is_all_safe(other, failures, scope)
}
