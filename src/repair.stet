// Works out what can be rebuilt after a failure, and in what order.
import ./budget { Budget, Budgets, Tries }
import ./cheapest { Goal, is_zero_in, reads_of, would_do }
import ./equations {
  Equation, Pivot, Reduced, holds, is_completion, is_reduced, is_solution, say_all, solves,
}
import ./layout { Layout, can_spare, is_determined, look_alike, zeros }
import ./loss
import ./merge
import ./modular
import ./plan {
  Plan, a_plan_saves_all_that_can_be, could_rebuild, has_no_cheaper, is_available, is_plan_for,
  read_by, unknown_after,
}
import ./recipe { Recipe, are_for, is_exact }
import ./shape
import ./stripes { Split, flags_in, is_split }
import ./traffic

part proofs/repair

// `missing` says, for each block, whether the failure took it out. `tries` limits the search for
// each recipe, by the rules in budget.stet.
pub fn plan(layout: Layout, missing: [Bool], tries: Tries) -> Plan {
  require missing.size == layout.blocks.size
  claim terminates
  claim never panics except [modular.not_a_prime, "deep recursion"]
  claim is_plan_for(layout, missing, result)

  // Whatever the method, nothing more could be saved, and nothing that's called saved is a guess.
  claim every block in 0..missing.size {
    is_available(missing, result.recipes, block) == is_determined(layout, missing, block)
  }

  claim result.loses_data() == not can_spare(layout, missing)

  split = stripes.split(layout)
  whole = merge.plans(layout, split, missing, plan_stripes(layout, split, missing, tries))
  proof a_plan_saves_all_that_can_be(layout, missing, whole)
  whole
}

// A plan for each stripe. One with the same shape as an earlier one gets that one's plan.
fn plan_stripes(layout: Layout, split: Split, missing: [Bool], tries: Tries) -> List<Plan> {
  proved require missing.size == layout.blocks.size and is_split(layout, split)
  claim merge.are_plans_for(split, missing, result)

  twins = shape.earlier_twins(layout, split, missing)
  var parts = List<Plan>(), budgets = Budgets(tries)
  for number, stripe in split.stripes {
    invariant parts.size == number and every done, planned in parts {
      is_plan_for(split.stripes[done].layout, flags_in(split.stripes[done], missing), planned)
        and are_for(split.stripes[done].layout, planned.recipes)
    }

    if twins[number] is some(twin) {
      proof shape.one_plan_does_for_both(
        split.stripes[twin].layout,
        stripe.layout,
        flags_in(stripe, missing),
        parts[twin],
      )
      parts.push(parts[twin])
    } else {
      edit budget = budgets.for_width(stripe.blocks.size)
      parts.push(plan_stripe(stripe.layout, stripe.part_of(missing), edit budget))
    }
  }

  parts
}

// For each block, whether it survived or can be rebuilt.
pub fn recoverable(layout: Layout, split: Split, missing: [Bool]) -> List<Bool> {
  require missing.size == layout.blocks.size
  proved require is_split(layout, split)
  claim result.size == missing.size
    and every block, is_saved in result { is_saved == is_determined(layout, missing, block) }

  saved = split.stripes.map(stripe => recoverable_in_stripe(stripe.layout, stripe.part_of(missing)))
  proof stripes.each_stripe_decides_for_its_blocks(layout, split, missing)
  split.places.map(place => saved[place.stripe][place.block])
}

// This makes a whole plan and keeps only its loss, so that the planner alone decides what's lost,
// and its proof covers this too. The recipes are of no use, since the homes aren't chosen yet.
// What's lost doesn't depend on what they cost, so they get no tries.
fn recoverable_in_stripe(layout: Layout, missing: [Bool]) -> List<Bool> {
  proved require missing.size == layout.blocks.size
  claim result.size == missing.size
    and every block, is_saved in result { is_saved == is_determined(layout, missing, block) }

  var no_tries = Budget(0)
  planned = plan_stripe(layout, missing, edit no_tries)
  proof a_plan_saves_all_that_can_be(layout, missing, planned)
  List.filled_by(missing.size, block => not planned.loss.blocks.has(block))
}

// This is right for any layout, but each of its steps works through every equation.
fn plan_stripe(layout: Layout, missing: [Bool], edit budget: Budget) -> Plan {
  proved require missing.size == layout.blocks.size
  claim is_plan_for(layout, missing, result) and are_for(layout, result.recipes)

  var unknown = copy missing, recipes = List<Recipe>()
  loop {
    decreases unknown.count(is_unknown => is_unknown)
    invariant unknown == unknown_after(missing, recipes)

    reduced = equations.reduce(layout, unknown)
    next = next_recipe(layout, unknown, reduced, recipes, edit budget)
      else return Plan { recipes, loss: loss.declare(layout, unknown, reduced) }

    unknown[next.block] = false
    recipes.push(next)
  }
}

// Picks the block that's cheapest, since it may make others cheaper, and finds its best recipe.
// Returns none if the known blocks determine none of the unknown ones.
fn next_recipe(
  layout: Layout,
  unknown: [Bool],
  reduced: Reduced,
  earlier: [Recipe],
  edit budget: Budget,
) -> Recipe? {
  proved require is_reduced(layout, unknown, reduced) and are_for(layout, earlier)
  claim if result is none { loss.is_stuck(reduced.pivots, unknown) }
  claim if result is some(next) {
    is_exact(layout, next)
      and unknown.get(next.block) == true
      and every term in next.terms { unknown.get(term.block) == false }
  }

  claim if result is some(next) and next.is_cheapest {
    has_no_cheaper(layout, unknown, earlier, next)
  }

  var candidates = find_candidates(layout, reduced.pivots, unknown, earlier)
  var spares = copy reduced.spares

  tries = budget.for_recipe(candidates.size)
  if tries.each_trial is some(allowance) {
    for edit each in candidates {
      trial = cheapest.search(layout, each.goal, each.equation, edit spares, allowance)
      budget.spend(trial.allowance.used)
      each.equation = trial.best
    }
  }

  chosen = try candidates.min_by(each => each.goal.cost(each.equation))
  found = cheapest.search(layout, chosen.goal, chosen.equation, edit spares, tries.chosen)
  budget.spend(found.allowance.used)
  next = recipe.from_equation(layout, found.best, chosen.goal.block)
  proof the_search_covers_every_method(layout, unknown, chosen.equation, reduced.spares, next.block)
  prove read_by(layout, next) == reads_of(found.best, next.block)
  Recipe { ..next, is_cheapest: not found.stopped_early }
}

// A block that can be rebuilt now, and one equation that does it.
type Candidate { goal: Goal, equation: Equation }

fn find_candidates(
  layout: Layout,
  pivots: [Pivot],
  unknown: [Bool],
  earlier: [Recipe],
) -> List<Candidate> {
  proved require unknown.size == layout.blocks.size and are_for(layout, earlier)
  proved require every pivot in pivots { holds(layout, pivot.equation) }
  claim every each in result {
    holds(layout, each.equation)
      and is_sole_unknown(each.equation, unknown, each.goal.block)
      and each.goal.is_held == traffic.held_in(layout, earlier, layout.blocks[each.goal.block].rack)
  }

  claim if result.is_empty() {
    every pivot in pivots { not is_sole_unknown(pivot.equation, unknown, pivot.block) }
  }

  // They're in the order that the blocks were declared, which settles a tie in cost.
  claim every at in 1..result.size { result[at - 1].goal.block < result[at].goal.block }

  // The pivots cover every block that can be rebuilt, but a parity's own equation is often shorter.
  sources = equations.of_parities(layout) + pivots.map(pivot => pivot.equation)
  var candidates = List<Candidate>()
  for at, equation in sources {
    invariant if candidates.is_empty() {
      every done in 0..at {
        every block: Size { not is_sole_unknown(sources[done], unknown, block) }
      }
    }

    block = sole_unknown(equation, unknown) else continue
    goal = Goal { block, is_held: traffic.held_blocks(layout, earlier, layout.blocks[block].rack) }
    candidates.push(Candidate { goal, equation })
  }

  candidates.sort_by(each => (each.goal.block, each.goal.cost(each.equation)))
  candidates.dedup_by(each => each.goal.block)
  candidates
}

spec fn is_sole_unknown(equation: [Int], unknown: [Bool], block: Size) -> Bool {
  equation.size == unknown.size
    and block < unknown.size
    and every at in 0..unknown.size { (unknown[at] and equation[at] != 0) == (at == block) }
}

// The unknown block that an equation mentions, if there's just one.
fn sole_unknown(equation: [Int], unknown: [Bool]) -> Size? {
  require equation.size == unknown.size
  claim every block: Size {
    (result == block) == is_sole_unknown(equation, unknown, block)
  }

  var found: Size? = none
  for at, coefficient in equation {
    invariant if found is some(block) { block < at }
    invariant every done in 0..at { (unknown[done] and equation[done] != 0) == (found == done) }

    if unknown[at] and coefficient != 0 {
      if found is not none { return none }
      found = at
    }
  }

  found
}
