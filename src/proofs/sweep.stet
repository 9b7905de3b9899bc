part of sweep

spec fn is_survived(layout: Layout, outage: Outage) -> Bool {
  outage.missing.size == layout.blocks.size
    and can_spare(layout, outage.missing)
    and all_hold(layout, outage.spares)
    and say_all(layout, outage.spares, outage.missing)
    and every block, is_missing in outage.missing {
      if is_missing { none_mention(outage.spares, block) }
    }
}

// It's safe to add any combination of `count` racks that begins in `first..end`.
spec fn is_safe_until(layout: Layout, down: [Size], first: Int, count: Int, end: Int) -> Bool {
  every more: List<Size> {
    if more.size == count
        and is_rack_combination(layout, more, first)
        and (count == 0 or more[0] < end) {
      can_spare(layout, blocks_in(layout, down + more))
    }
  }
}

proof fn one_more_rack_is_safe(layout: Layout, down: [Size], first: Int, count: Int, rack: Size) {
  require count > 0, is_safe_until(layout, down, first, count, rack)
  require is_safe_until(layout, down + [rack], rack + 1, count - 1, layout.racks.size)
  claim is_safe_until(layout, down, first, count, rack + 1)

  prove every more: List<Size> {
    if more.size == count and is_rack_combination(layout, more, first) and more[0] == rack {
      can_spare(layout, blocks_in(layout, down + more))
    }
  } by {
    prove is_rack_combination(layout, more[1..], rack + 1)
  }
}

// Without the empty rack, it's a smaller combination that takes out the same blocks.
proof fn an_empty_rack_is_safe(layout: Layout, down: [Size], first: Int, count: Int, rack: Size) {
  require count > 0, is_safe_until(layout, down, first, count, rack)
  require is_rack_combination(layout, down, 0), every each in down { each < first }
  require is_safe_up_to(layout, down.size + count - 1)
  require every block in layout.blocks { block.rack != rack }
  claim is_safe_until(layout, down, first, count, rack + 1)

  prove every more: List<Size> {
    if more.size == count and is_rack_combination(layout, more, first) and more[0] == rack {
      can_spare(layout, blocks_in(layout, down + more))
    }
  } by {
    rest = more[1..]
    stripes.rising_numbers_fit(down + rest, layout.racks.size)
  }
}

// The pivot gives the block from others that are still there, so losing it hides nothing new.
proof fn one_more_block_can_be_spared(layout: Layout, missing: [Bool], pivot: [Int], block: Size) {
  require missing.size == layout.blocks.size, block < missing.size, can_spare(layout, missing)
  require holds(layout, pivot), pivot[block] == 1
  require every at, is_missing in missing {
    if is_missing { pivot[at] == 0 }
  }

  claim can_spare(layout, missing.with_item_at(block, true))

  prove every one: List<Int> {
    every other: List<Int> {
      if look_alike(layout, missing.with_item_at(block, true), one, other) { one == other }
    }
  } by {
    equations.left_sides_differ_by_one_block(pivot, one, other, block)

    // Both sets satisfy the pivot, so they agree on this block too, and already looked alike.
    prove one[block] == other[block]
  }
}

spec fn with_rack(layout: Layout, missing: [Bool], rack: Size) -> [Bool] {
  range_list(0, layout.blocks.size)
    .map(at => missing.get(at) == true or layout.blocks.get(at)?.rack == rack)
}

proof fn fewer_can_be_spared(layout: Layout, fewer: [Bool], more: [Bool]) {
  claim if can_spare(layout, more)
      and every at, is_missing in fewer { not is_missing or more.get(at) == true } {
    can_spare(layout, fewer)
  }
}

// Some data set has 1 in this block and 0 in every other survivor, so it looks like the zeros.
proof fn an_unmentioned_block_is_lost(layout: Layout, outage: Outage, block: Size) {
  require is_survived(layout, outage), block < layout.blocks.size, not outage.missing[block]
  require none_mention(outage.spares, block)
  claim not can_spare(layout, outage.missing.with_item_at(block, true))

  equations.an_unmentioned_block_is_free(layout, outage.spares, block)
}

proof fn every_stripe_is_safe_up_to(layout: Layout, split: Split, size: Int) {
  require is_split(layout, split)
  require every stripe in split.stripes { is_safe_up_to(stripe.layout, size) }
  claim is_safe_up_to(layout, size)

  prove every racks: List<Size> {
    if is_rack_combination(layout, racks, 0) and racks.size <= size {
      can_spare(layout, blocks_in(layout, racks))
    }
  } by {
    stripes.safe_stripes_make_a_safe_layout(layout, split, blocks_in(layout, racks))
  }
}

proof fn one_fatal_stripe_is_enough(layout: Layout, split: Split, racks: [Size]) {
  require is_split(layout, split), any stripe in split.stripes { is_fatal(stripe.layout, racks) }
  claim is_fatal(layout, racks)

  prove every stripe in split.stripes {
    if can_spare(layout, blocks_in(layout, racks)) {
      can_spare(stripe.layout, blocks_in(stripe.layout, racks))
    }
  } by {
    stripes.a_safe_layout_has_safe_stripes(layout, split, stripe, blocks_in(layout, racks))
    prove flags_in(stripe, blocks_in(layout, racks)) == blocks_in(stripe.layout, racks)
  }
}
