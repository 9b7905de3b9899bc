// Looks for the smallest combination of racks whose failure loses data.
import ./equations { Equation, all_hold, holds, none_mention, say_all }
import ./layout { Layout, can_spare, look_alike }
import ./modular
import ./stripes { Split, Stripe, flags_in, is_split }

part proofs/sweep

pub spec fn blocks_in(layout: Layout, racks: [Size]) -> [Bool] {
  layout.blocks.map(block => racks.has(block.rack))
}

// Different racks, in rising order, and none before `first`.
pub spec fn is_rack_combination(layout: Layout, racks: [Size], first: Int) -> Bool {
  (every rack in racks { first <= rack < layout.racks.size }) and every later in 0..racks.size {
    every earlier in 0..later { racks[earlier] < racks[later] }
  }
}

pub spec fn is_fatal(layout: Layout, racks: [Size]) -> Bool {
  is_rack_combination(layout, racks, 0) and not can_spare(layout, blocks_in(layout, racks))
}

pub spec fn is_safe_up_to(layout: Layout, size: Int) -> Bool {
  every racks: List<Size> {
    if is_rack_combination(layout, racks, 0) and racks.size <= size {
      can_spare(layout, blocks_in(layout, racks))
    }
  }
}

// Of the smallest fatal combinations, returns the first in the layout's order of racks.
pub fn smallest_fatal(layout: Layout, max_racks: Int) -> List<Size>? {
  claim terminates
  claim never panics except [modular.not_a_prime, "deep recursion"]
  claim if result is some(fatal) { 1 <= fatal.size <= max_racks and is_fatal(layout, fatal) }

  claim is_safe_up_to(layout, if result is some(fatal) { fatal.size - 1 } else { max_racks })

  split = stripes.split(layout)
  for safe_size in 0..max_racks {
    // The stripes go up in size together, so none is searched past another's fatal size.
    invariant every stripe in split.stripes { is_safe_up_to(stripe.layout, safe_size) }

    if first_in_any(split.stripes, safe_size + 1) is some(fatal) {
      proof every_stripe_is_safe_up_to(layout, split, safe_size)
      proof one_fatal_stripe_is_enough(layout, split, fatal)
      return fatal
    }
  }

  none
}

// The first combination of this size that's fatal to a stripe, given that no smaller one is.
fn first_in_any(all: [Stripe], size: Int) -> List<Size>? {
  proved require size >= 1 and every stripe in all { is_safe_up_to(stripe.layout, size - 1) }
  claim if result is some(fatal) {
    fatal.size == size and any stripe in all { is_fatal(stripe.layout, fatal) }
  }

  claim if result is none {
    every stripe in all { is_safe_up_to(stripe.layout, size) }
  }

  var first: List<Size>? = none
  for stripe in all {
    fatal = first_in(stripe.layout, size) else continue
    if first is some(earlier) and earlier <= fatal { continue }
    first = fatal
  }

  first
}

fn first_in(layout: Layout, size: Int) -> List<Size>? {
  proved require size >= 1 and is_safe_up_to(layout, size - 1)
  claim if result is some(fatal) { fatal.size == size and is_fatal(layout, fatal) }
  claim if result is none { is_safe_up_to(layout, size) }

  healthy = Outage { missing: layout.blocks.map(_ => false), spares: equations.of_parities(layout) }
  find_fatal(layout, healthy, [], 0, size)
}

// Tries each way to add `count` racks, from `first` on, to those that are down. Combinations that
// begin alike share the work of eliminating those racks' blocks. All smaller ones are known to be
// safe, so any with an empty rack is too.
fn find_fatal(
  layout: Layout,
  outage: Outage,
  down: [Size],
  first: Size,
  count: Int,
) -> List<Size>? {
  proved require count >= 0
    and is_survived(layout, outage)
    and outage.missing == blocks_in(layout, down)
  proved require is_rack_combination(layout, down, 0) and every rack in down { rack < first }
  proved require is_safe_up_to(layout, down.size + count - 1)
  claim if result is some(fatal) {
    1 <= fatal.size <= down.size + count and is_fatal(layout, fatal)
  }

  claim if result is none { is_safe_until(layout, down, first, count, layout.racks.size) }

  if count == 0 { return none }

  for rack in first..layout.racks.size {
    // Every combination that goes on with an earlier rack has been found safe.
    invariant is_safe_until(layout, down, first, count, rack)

    if not layout.blocks.any(block => block.rack == rack) {
      proof an_empty_rack_is_safe(layout, down, first, count, rack)
      continue
    }

    more_down = down + [rack]
    prove with_rack(layout, outage.missing, rack) == blocks_in(layout, more_down)
    var worse = copy outage
    if not worse.lose_rack(layout, rack) { return more_down }
    if find_fatal(layout, worse, more_down, rack + 1, count - 1) is some(fatal) { return fatal }
    proof one_more_rack_is_safe(layout, down, first, count, rack)
  }

  none
}

// The blocks that are down, and the equations that are left once those are eliminated.
type Outage { missing: List<Bool>, spares: List<Equation> }

// Returns whether all the data can still be rebuilt.
fn Outage.lose_rack(edit self, layout: Layout, rack: Size) -> Bool {
  proved require is_survived(layout, self)
  proved require every at, block in layout.blocks { not (block.rack == rack and @missing[at]) }
  claim if result {
    is_survived(layout, self) and @missing == with_rack(layout, old @missing, rack)
  }

  claim result == can_spare(layout, with_rack(layout, old @missing, rack))

  for at, block in layout.blocks {
    invariant is_survived(layout, self) and every other, each in layout.blocks {
      @missing[other] == ((old @missing)[other] or (other < at and each.rack == rack))
    }

    proof fewer_can_be_spared(
      layout,
      @missing.with_item_at(at, true),
      with_rack(layout, old @missing, rack),
    )
    if block.rack == rack and not @lose_block(layout, at) { return false }
  }

  true
}

// Each block that's lost uses up one equation. If none mentions it, it can't be rebuilt.
fn Outage.lose_block(edit self, layout: Layout, block: Size) -> Bool {
  proved require block < layout.blocks.size and is_survived(layout, self) and not @missing[block]
  claim result == can_spare(layout, (old @missing).with_item_at(block, true))
  claim if result {
    is_survived(layout, self) and @missing == (old @missing).with_item_at(block, true)
  }

  step = equations.eliminate(layout, edit @spares, block) else {
    proof an_unmentioned_block_is_lost(layout, self, block)
    return false
  }

  proof equations.the_rest_say_all(
    layout,
    old @spares,
    step.pivot,
    @spares,
    @missing.with_item_at(block, true),
    block,
  )
  proof one_more_block_can_be_spared(layout, @missing, step.pivot, block)
  @missing[block] = true
  true
}
