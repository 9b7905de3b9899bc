// Makes one plan for a layout out of a plan for each of its stripes.
import ./cheapest { Cost, fetch_count, price }
import ./layout { Layout, Term, is_data_set, weighted_sum, zeros }
import ./loss { Loss, is_shown, two_differ_at }
import ./plan {
  Plan, are_as_cheap_as_marked, can_run_in_order, could_rebuild, has_no_cheaper, is_available,
  is_plan_for, is_rebuilt, read_by, unknown_after,
}
import ./recipe { Recipe, are_for, does_read, is_exact }
import ./sparse { Entry, Sparse, in_full, is_tidy, value_at }
import ./stripes {
  Split, Stripe, among_zeros, flags_in, is_same_sum, is_split, is_stripe_of, values_in,
}
import ./traffic { held_in, is_held }

part proofs/merge

pub spec fn are_plans_for(split: Split, missing: [Bool], parts: [Plan]) -> Bool {
  parts.size == split.stripes.size and every number, stripe in split.stripes {
    is_plan_for(stripe.layout, flags_in(stripe, missing), parts[number])
      and are_for(stripe.layout, parts[number].recipes)
  }
}

pub fn plans(layout: Layout, split: Split, missing: [Bool], parts: [Plan]) -> Plan {
  proved require missing.size == layout.blocks.size
  proved require is_split(layout, split) and are_plans_for(split, missing, parts)
  claim is_plan_for(layout, missing, result)

  recipes = merge_recipes(layout, split, missing, parts)
  lost = merge_losses(layout, split, parts.map(each => each.loss))

  Plan { recipes, loss: lost }
}

// Keeps each stripe's recipes in their order, and takes the cheapest of those that could go next.
fn merge_recipes(layout: Layout, split: Split, missing: [Bool], parts: [Plan]) -> List<Recipe> {
  proved require missing.size == layout.blocks.size
  proved require is_split(layout, split) and are_plans_for(split, missing, parts)
  claim never panics
  claim terminates
  claim are_sound(layout, missing, result)
  claim every block, place in split.places {
    is_rebuilt(result, block) == is_rebuilt(parts[place.stripe].recipes, place.block)
  }

  ranks =
    List.filled_by(parts.size, number => ranks_of(split.stripes[number], parts[number].recipes))
  var recipes = List<Recipe>(), taken = List.filled(parts.size, Size(0))
  spec var unknown = missing
  while next_stripe(ranks, taken) is some(number) {
    decreases unknown.count(is_unknown => is_unknown)
    invariant unknown == unknown_after(missing, recipes)

    // What was exact and cheapest in a stripe still is, since no other stripe's recipe touches it.
    invariant are_sound(layout, missing, recipes)
    invariant are_in_step(layout, split, parts, taken, recipes)

    next = in_whole(split.stripes[number], parts[number].recipes[taken[number]])
    proof the_next_is_sound(
      layout,
      split,
      split.stripes[number],
      missing,
      parts[number],
      taken[number],
      recipes,
      next,
    )
    proof all_stay_in_step(layout, split, parts, taken, recipes, number, next)
    spec unknown = unknown.with_item_at(next.block, false)
    recipes.push(next)
    taken[number] += 1
  }

  recipes
}

// What a recipe costs at its turn, and then its block in the whole layout. The least goes first.
type Rank = (Cost, Size)

fn ranks_of(stripe: Stripe, recipes: [Recipe]) -> List<Rank> {
  proved require are_for(stripe.layout, recipes) and stripe.blocks.size == stripe.layout.blocks.size
  claim result.size == recipes.size

  fetches = traffic.fetches(stripe.layout, recipes)
  List.filled_by(recipes.size, step => {
    recipe = recipes[step]
    (Cost { fetches: fetches[step].size, reads: recipe.terms.size }, stripe.blocks[recipe.block])
  })
}

// The stripe whose next recipe ranks first, or none if every recipe is taken.
fn next_stripe(ranks: [List<Rank>], taken: [Size]) -> Size? {
  proved require taken.size == ranks.size
  claim if result is some(number) { number < ranks.size and taken[number] < ranks[number].size }
  claim if result is none {
    every number, each in ranks { taken[number] >= each.size }
  }

  var best: Size? = none
  for number, each in ranks {
    rank = each.get(taken[number]) else continue
    if best is some(other) and ranks[other][taken[other]] < rank { continue }
    best = number
  }

  best
}

// A stripe's recipe, in the numbers of the whole layout.
fn in_whole(stripe: Stripe, inside: Recipe) -> Recipe {
  proved require inside.block < stripe.blocks.size
  proved require every term in inside.terms { term.block < stripe.blocks.size }
  claim is_same_recipe(stripe, inside, result)

  terms = inside.terms.map(term => Term { ..term, block: stripe.blocks[term.block] })
  Recipe { block: stripe.blocks[inside.block], terms, is_cheapest: inside.is_cheapest }
}

// The evidence is the zeros, and then each stripe's other data sets, with 0 outside that stripe.
fn merge_losses(layout: Layout, split: Split, losses: [Loss]) -> Loss {
  proved require is_split(layout, split) and losses.size == split.stripes.size
  proved require every number, stripe in split.stripes { is_shown(stripe.layout, losses[number]) }
  claim is_shown(layout, result)
  claim every block, place in split.places {
    result.blocks.has(block) == losses[place.stripe].blocks.has(place.block)
  }

  var lookalikes: List<Sparse> = [[]]
  for number, lost in losses {
    invariant are_merged(layout, split, losses, lookalikes, number, 1)

    for at in 1..lost.lookalikes.size {
      invariant are_merged(layout, split, losses, lookalikes, number, at)

      set = set_in_whole(split.stripes[number], lost.lookalikes[at])
      proof one_more_is_merged(layout, split, losses, lookalikes, number, at, set)
      lookalikes.push(set)
    }
  }

  var blocks = List<Size>()
  for block, place in split.places {
    invariant every at: Size {
      blocks.has(at)
        == (at < block and losses[split.places[at].stripe].blocks.has(split.places[at].block))
    }

    if losses[place.stripe].blocks.has(place.block) { blocks.push(block) }
  }

  Loss { blocks, lookalikes }
}

// A stripe's data set, in the numbers of the whole layout.
fn set_in_whole(stripe: Stripe, inside: [Entry]) -> Sparse {
  proved require every entry in inside { entry.block < stripe.blocks.size }
  claim is_same_set(stripe, inside, result)

  inside.map(entry => Entry { ..entry, block: stripe.blocks[entry.block] })
}
