part of merge

spec fn is_same_recipe(stripe: Stripe, inside: Recipe, whole: Recipe) -> Bool {
  stripe.blocks.get(inside.block) == whole.block
    and is_same_sum(stripe.blocks, inside.terms, whole.terms)
    and inside.is_cheapest == whole.is_cheapest
}

spec fn are_sound(layout: Layout, missing: [Bool], recipes: [Recipe]) -> Bool {
  (every recipe in recipes { is_exact(layout, recipe) })
    and can_run_in_order(missing, recipes)
    and are_as_cheap_as_marked(layout, missing, recipes)
}

// The recipe can follow the earlier ones.
spec fn is_sound(layout: Layout, missing: [Bool], earlier: [Recipe], next: Recipe) -> Bool {
  is_exact(layout, next)
    and not is_available(missing, earlier, next.block)
    and (every term in next.terms { is_available(missing, earlier, term.block) })
    and if next.is_cheapest {
      has_no_cheaper(layout, unknown_after(missing, earlier), earlier, next)
    }
}

// The stripe's own recipes and those of the whole have rebuilt the same of its blocks, and brought
// the same ones to each rack.
spec fn is_in_step(layout: Layout, stripe: Stripe, inside: [Recipe], whole: [Recipe]) -> Bool {
  every at, block in stripe.blocks {
    is_rebuilt(whole, block) == is_rebuilt(inside, at) and every rack: Size {
      is_held(layout, whole, rack, block) == is_held(stripe.layout, inside, rack, at)
    }
  }
}

spec fn are_in_step(
  layout: Layout,
  split: Split,
  parts: [Plan],
  taken: [Size],
  whole: [Recipe],
) -> Bool {
  taken.size == split.stripes.size
    and parts.size == taken.size
    and every number, stripe in split.stripes {
      taken[number] <= parts[number].recipes.size
        and is_in_step(layout, stripe, parts[number].recipes[..taken[number]], whole)
    }
}

proof fn the_reads_are_the_same(layout: Layout, stripe: Stripe, inside: Recipe, whole: Recipe) {
  require is_stripe_of(layout, stripe), is_same_recipe(stripe, inside, whole)
  claim every at, block in stripe.blocks { does_read(whole, block) == does_read(inside, at) }
  claim every term in whole.terms { stripe.blocks.has(term.block) }
}

proof fn all_stay_in_step(
  layout: Layout,
  split: Split,
  parts: [Plan],
  taken: [Size],
  whole: [Recipe],
  number: Size,
  next: Recipe,
) {
  require is_split(layout, split), are_in_step(layout, split, parts, taken, whole)
  require number < taken.size, taken[number] < parts[number].recipes.size
  require is_same_recipe(split.stripes[number], parts[number].recipes[taken[number]], next)
  claim are_in_step(
    layout,
    split,
    parts,
    taken.with_item_at(number, taken[number] + 1),
    whole + [next],
  )
}

proof fn the_next_is_sound(
  layout: Layout,
  split: Split,
  stripe: Stripe,
  missing: [Bool],
  planned: Plan,
  step: Size,
  whole: [Recipe],
  next: Recipe,
) {
  require is_split(layout, split), split.stripes.has(stripe), missing.size == layout.blocks.size
  require is_plan_for(stripe.layout, flags_in(stripe, missing), planned),
    step < planned.recipes.size
  require is_in_step(layout, stripe, planned.recipes[..step], whole)
  require is_same_recipe(stripe, planned.recipes[step], next)
  claim is_sound(layout, missing, whole, next)

  own = planned.recipes[step]
  inside = planned.recipes[..step]
  it_is_still_exact(layout, stripe, own, next)

  if next.is_cheapest {
    prove unknown_after(flags_in(stripe, missing), inside)
      == flags_in(stripe, unknown_after(missing, whole))
    it_is_still_cheapest(
      layout,
      split,
      stripe,
      unknown_after(missing, whole),
      inside,
      whole,
      own,
      next,
    )
  }
}

proof fn it_is_still_exact(layout: Layout, stripe: Stripe, own: Recipe, next: Recipe) {
  require is_stripe_of(layout, stripe),
    is_same_recipe(stripe, own, next),
    is_exact(stripe.layout, own)
  claim is_exact(layout, next)

  prove every values: List<Int> {
    if is_data_set(layout, values) {
      values.get(next.block) == weighted_sum(next.terms, values).floor_mod(layout.prime)
    }
  } by {
    stripes.same_sums_agree(stripe, own.terms, next.terms, values)
  }
}

// Reads from outside the stripe only add to the price, and never help.
proof fn it_is_still_cheapest(
  layout: Layout,
  split: Split,
  stripe: Stripe,
  unknown: [Bool],
  inside: [Recipe],
  whole: [Recipe],
  own: Recipe,
  next: Recipe,
) {
  require is_split(layout, split), split.stripes.has(stripe), unknown.size == layout.blocks.size
  require is_in_step(layout, stripe, inside, whole), is_same_recipe(stripe, own, next)
  require has_no_cheaper(stripe.layout, flags_in(stripe, unknown), inside, own)
  claim has_no_cheaper(layout, unknown, whole, next)

  rack = layout.blocks[next.block].rack
  held = held_in(layout, whole, rack)
  own_held = held_in(stripe.layout, inside, rack)
  prove stripe.layout.blocks[own.block].rack == rack
  prove own_held == flags_in(stripe, held)
  the_reads_are_the_same(layout, stripe, own, next)
  prove read_by(stripe.layout, own) == flags_in(stripe, read_by(layout, next))
  a_part_costs_no_more(layout, stripe, read_by(layout, next), held)
  prove every is_read: List<Bool> {
    if could_rebuild(layout, unknown, is_read, next.block) {
      price(read_by(layout, next), held) <= price(is_read, held)
    }
  } by {
    stripes.the_stripe_determines_it(
      layout,
      split,
      stripe,
      is_read.map(each => not each),
      own.block,
    )
    prove flags_in(stripe, is_read.map(each => not each))
      == flags_in(stripe, is_read).map(each => not each)
    prove could_rebuild(
      stripe.layout,
      flags_in(stripe, unknown),
      flags_in(stripe, is_read),
      own.block,
    )
    a_part_costs_no_more(layout, stripe, is_read, held)
  }
}

proof fn a_part_costs_no_more(layout: Layout, stripe: Stripe, is_read: [Bool], held: [Bool]) {
  require is_stripe_of(layout, stripe), is_read.size == layout.blocks.size
  claim price(flags_in(stripe, is_read), flags_in(stripe, held)) <= price(is_read, held)
  claim if every block, is_used in is_read { not is_used or stripe.blocks.has(block) } {
    price(flags_in(stripe, is_read), flags_in(stripe, held)) == price(is_read, held)
  }

  a_part_fetches_no_more(
    stripe.blocks,
    flags_in(stripe, is_read),
    flags_in(stripe, held),
    is_read,
    held,
  )
  a_part_fetches_no_more(stripe.blocks, flags_in(stripe, is_read), [], is_read, [])
}

proof fn a_part_fetches_no_more(
  blocks: [Size],
  own_reads: [Bool],
  own_held: [Bool],
  is_read: [Bool],
  held: [Bool],
) {
  decreases is_read.size
  require stripes.is_rising(blocks), own_reads.size == blocks.size
  require every at, block in blocks {
    is_read.get(block) == own_reads[at] and (held.get(block) == true) == (own_held.get(at) == true)
  }

  claim fetch_count(own_reads, own_held) <= fetch_count(is_read, held)
  claim if every block, is_used in is_read { not is_used or blocks.has(block) } {
    fetch_count(own_reads, own_held) == fetch_count(is_read, held)
  }

  if is_read.size > 0 {
    last = is_read.size - 1
    if blocks.last() == last {
      a_part_fetches_no_more(
        blocks[..blocks.size - 1],
        own_reads[..blocks.size - 1],
        own_held,
        is_read[..last],
        held,
      )
    } else {
      a_part_fetches_no_more(blocks, own_reads, own_held, is_read[..last], held)
    }
  }
}

spec fn is_same_set(stripe: Stripe, inside: [Entry], whole: [Entry]) -> Bool {
  inside.size == whole.size and every at in 0..inside.size {
    inside[at].value == whole[at].value and stripe.blocks.get(inside[at].block) == whole[at].block
  }
}

proof fn the_other_stripes_are_zero(
  layout: Layout,
  split: Split,
  number: Size,
  inside: [Entry],
  whole: [Entry],
) {
  require is_split(layout, split), number < split.stripes.size

  spec stripe = split.stripes[number]

  require is_tidy(stripe.layout, inside), is_same_set(stripe, inside, whole)

  claim is_tidy(layout, whole)
  claim in_full(layout, whole) == among_zeros(split, number, in_full(stripe.layout, inside))
}

// The lookalikes stand for those of the stripes before `number`, and the first `count` of its own.
spec fn are_merged(
  layout: Layout,
  split: Split,
  losses: [Loss],
  lookalikes: [Sparse],
  number: Int,
  count: Int,
) -> Bool {
  lookalikes.first() is some([])
    and (every set in lookalikes {
      is_tidy(layout, set) and is_data_set(layout, in_full(layout, set))
    })
    and every block, place in split.places {
      losses.get(place.stripe) is some(own)
        and two_differ_at(lookalikes, block) == any at, set in own.lookalikes {
          (place.stripe < number or (place.stripe == number and at < count))
            and value_at(set, place.block) != 0
        }
    }
}

proof fn one_more_is_merged(
  layout: Layout,
  split: Split,
  losses: [Loss],
  lookalikes: [Sparse],
  number: Size,
  at: Size,
  set: Sparse,
) {
  require is_split(layout, split), losses.size == split.stripes.size, number < losses.size
  require is_shown(split.stripes[number].layout, losses[number]),
    at < losses[number].lookalikes.size
  require is_same_set(split.stripes[number], losses[number].lookalikes[at], set)
  require are_merged(layout, split, losses, lookalikes, number, at)
  claim are_merged(layout, split, losses, lookalikes + [set], number, at + 1)

  inside = losses[number].lookalikes[at]
  the_other_stripes_are_zero(layout, split, number, inside, set)
  stripes.a_stripe_can_vary_alone(
    layout,
    split,
    number,
    in_full(split.stripes[number].layout, inside),
  )
}
