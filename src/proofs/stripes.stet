part of stripes

// The lists of members and the places say the same.
spec fn are_placed(members: [List<Size>], places: [Place]) -> Bool {
  (every blocks in members { is_rising(blocks) })
    and (every block, place in places {
      place.stripe < members.size and members[place.stripe].get(place.block) == block
    })
    and every number, blocks in members {
      every at, block in blocks {
        block < places.size and places[block].stripe == number and places[block].block == at
      }
    }
}

// Each parity before `end` is in the same set as the blocks that it sums.
spec fn are_linked(layout: Layout, linked: UnionFind, end: Int) -> Bool {
  every at, block in layout.blocks {
    if at < end and block.sum is some(terms) {
      every term in terms {
        linked.smallest_in_set(term.block) == linked.smallest_in_set(at)
      }
    }
  }
}

pub proof fn rising_numbers_fit(numbers: [Size], end: Size) {
  require is_rising(numbers), every number in numbers { number < end }
  claim numbers.size <= end

  if numbers.last() is some(last) { rising_numbers_fit(numbers[..numbers.size - 1], last) }
}

pub proof fn same_sums_agree(stripe: Stripe, inside: [Term], whole: [Term], values: [Int]) {
  require is_same_sum(stripe.blocks, inside, whole)
  claim weighted_sum(inside, values_in(stripe, values)) == weighted_sum(whole, values)

  if inside.size > 0 {
    same_sums_agree(stripe, inside[..inside.size - 1], whole[..whole.size - 1], values)
  }
}

pub proof fn a_part_is_a_data_set(layout: Layout, stripe: Stripe, values: [Int]) {
  require is_stripe_of(layout, stripe), is_data_set(layout, values)
  claim is_data_set(stripe.layout, values_in(stripe, values))
}

proof fn the_parts_make_a_data_set(layout: Layout, split: Split, values: [Int]) {
  require is_split(layout, split), values.size == layout.blocks.size
  require every stripe in split.stripes { is_data_set(stripe.layout, values_in(stripe, values)) }
  claim is_data_set(layout, values)

  prove every at, block in layout.blocks {
    0 <= values[at] < layout.prime
      and if block.sum is some(whole) {
        values[at] == weighted_sum(whole, values).floor_mod(layout.prime)
      }
  } by {
    place = split.places[at]
    stripe = split.stripes[place.stripe]
    prove is_same_block(stripe.blocks, stripe.layout.blocks[place.block], block)
  }
}

pub proof fn a_stripe_can_vary_alone(layout: Layout, split: Split, number: Size, values: [Int]) {
  require is_split(layout, split), number < split.stripes.size
  require is_data_set(split.stripes[number].layout, values)
  claim is_data_set(layout, among_zeros(split, number, values))

  whole = among_zeros(split, number, values)
  prove every at, stripe in split.stripes {
    is_data_set(stripe.layout, values_in(stripe, whole))
  } by {
    prove if at == number { values_in(stripe, whole) == values }
  }

  the_parts_make_a_data_set(layout, split, whole)
}

pub proof fn the_parts_look_alike(
  layout: Layout,
  stripe: Stripe,
  missing: [Bool],
  one: [Int],
  other: [Int],
) {
  require is_stripe_of(layout, stripe), look_alike(layout, missing, one, other)
  claim look_alike(
    stripe.layout,
    flags_in(stripe, missing),
    values_in(stripe, one),
    values_in(stripe, other),
  )

  a_part_is_a_data_set(layout, stripe, one)
}

pub proof fn safe_stripes_make_a_safe_layout(layout: Layout, split: Split, missing: [Bool]) {
  require is_split(layout, split)
  require every stripe in split.stripes { can_spare(stripe.layout, flags_in(stripe, missing)) }
  claim can_spare(layout, missing)

  prove every one: List<Int> {
    every other: List<Int> {
      if look_alike(layout, missing, one, other) { one == other }
    }
  } by {
    prove every at in 0..one.size { one[at] == other[at] } by {
      place = split.places[at]
      stripe = split.stripes[place.stripe]
      the_parts_look_alike(layout, stripe, missing, one, other)
    }
  }
}

// Two data sets of a stripe are two of the whole layout, with 0 in the other stripes.
pub proof fn the_stripe_determines_it(
  layout: Layout,
  split: Split,
  stripe: Stripe,
  missing: [Bool],
  at: Size,
) {
  require is_split(layout, split), split.stripes.has(stripe), at < stripe.blocks.size
  require is_determined(layout, missing, stripe.blocks[at])
  claim is_determined(stripe.layout, flags_in(stripe, missing), at)

  number = split.places[stripe.blocks[at]].stripe
  prove every one: List<Int> {
    every other: List<Int> {
      if look_alike(stripe.layout, flags_in(stripe, missing), one, other) {
        one.get(at) == other.get(at)
      }
    }
  } by {
    a_stripe_can_vary_alone(layout, split, number, one)
    a_stripe_can_vary_alone(layout, split, number, other)
  }
}

pub proof fn each_stripe_decides_for_its_blocks(layout: Layout, split: Split, missing: [Bool]) {
  require is_split(layout, split)
  claim every block, place in split.places {
    stripe = split.stripes[place.stripe]
    is_determined(layout, missing, block)
      == is_determined(stripe.layout, flags_in(stripe, missing), place.block)
  } by {
    stripe = split.stripes[place.stripe]
    if is_determined(layout, missing, block) {
      the_stripe_determines_it(layout, split, stripe, missing, place.block)
    }

    if is_determined(stripe.layout, flags_in(stripe, missing), place.block) {
      the_layout_determines_it(layout, stripe, missing, place.block)
    }
  }
}

proof fn the_layout_determines_it(layout: Layout, stripe: Stripe, missing: [Bool], at: Size) {
  require is_stripe_of(layout, stripe), at < stripe.blocks.size
  require is_determined(stripe.layout, flags_in(stripe, missing), at)
  claim is_determined(layout, missing, stripe.blocks[at])

  prove every one: List<Int> {
    every other: List<Int> {
      if look_alike(layout, missing, one, other) {
        one.get(stripe.blocks[at]) == other.get(stripe.blocks[at])
      }
    }
  } by {
    the_parts_look_alike(layout, stripe, missing, one, other)
  }
}

pub proof fn a_safe_layout_has_safe_stripes(
  layout: Layout,
  split: Split,
  stripe: Stripe,
  missing: [Bool],
) {
  require is_split(layout, split), split.stripes.has(stripe), can_spare(layout, missing)
  claim can_spare(stripe.layout, flags_in(stripe, missing))

  prove every one: List<Int> {
    every other: List<Int> {
      if look_alike(stripe.layout, flags_in(stripe, missing), one, other) { one == other }
    }
  } by {
    prove every at in 0..stripe.blocks.size { one[at] == other[at] } by {
      the_stripe_determines_it(layout, split, stripe, missing, at)
    }
  }
}
