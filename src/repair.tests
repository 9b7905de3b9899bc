import random
import ./layout { Term }
import ./loss { Loss }
import ./model
import ./parser

// The plan for a file's first failure.
fn plan_for(text: Str) -> Plan {
  description = parser.parse(text)
  plan(description.layout, description.layout.missing_after(description.failures[0].failure), 1000)
}

test "two unknowns are solved from two parities" {
  planned = plan_for("""
    prime 7
    racks east west
    data a b in east
    parity p in west = a + b
    parity q in west = a + 2*b
    failure f = east
    """)

  // a = 2*p - q, and -5 is 2 modulo 7.
  terms: List<Term> = [Term { weight: -5, block: 2 }, Term { weight: -1, block: 3 }]
  expect planned.recipes.map(each => each.block) == [0, 1]
  expect planned.recipes[0].terms == terms
}

test "a plan rebuilds what the survivors determine, and shows the rest to be lost" (seed: u64) {
  var rng = random.new(seed)
  layout = model.random_layout(edit rng)
  missing = layout.blocks.map(_ => rng.chance(0.4))
  survives = missing.map(is_missing => not is_missing)
  sets = model.all_data_sets(layout)
  can_know = List.filled_by(missing.size, block => model.determines(sets, survives, block))
  planned = plan(layout, missing, each(0, 2, 1000))

  for values in sets {
    var stored = List.filled_by(values.size, at => if missing[at] { -1 } else { values[at] })
    for step in planned.recipes {
      expect stored[step.block] == -1 and step.terms.all(term => stored[term.block] != -1)
      stored[step.block] = model.total(step.terms, stored, layout.prime)
    }

    expect stored == List.filled_by(values.size, at => if can_know[at] { values[at] } else { -1 })
  }

  lookalikes = planned.loss.lookalikes.map(set => {
    var values = List.filled(missing.size, 0)
    for entry in set { values[entry.block] = entry.value }
    values
  })

  expect lookalikes.all(values => sets.has(values))
  for block, is_known in can_know {
    expect planned.loss.blocks.has(block) == not is_known
    expect lookalikes.all(values => values[block] == lookalikes[0][block]) == is_known
  }
}

test "just the blocks that the survivors determine are recoverable" (seed: u64) {
  var rng = random.new(seed)
  layout = if each(false, true) {
    model.random_stripes(edit rng, 9)
  } else {
    model.random_layout(edit rng)
  }

  missing = layout.blocks.map(_ => rng.chance(0.4))
  survives = missing.map(is_missing => not is_missing)
  sets = model.all_data_sets(layout)
  expect recoverable(layout, stripes.split(layout), missing)
    == List.filled_by(missing.size, block => model.determines(sets, survives, block))
}

fn reads(step: Recipe) -> List<Size> { step.terms.map(term => term.block) }

test "three reads within the rack beat one from outside" {
  planned = plan_for("""
    prime 7
    racks east west
    data a b c in east
    parity mirror in west = a
    parity p in east = mirror + b + c
    failure f = a
    """)

  expect planned.recipes.map(reads) == [[1, 2, 4]]
}

test "a block that's cheap to rebuild goes first, and then helps the next" {
  planned = plan_for("""
    prime 7
    racks east west
    data a b c in east
    parity mirror in west = a
    parity p in west = a + b + c
    parity q in west = b + c
    failure f = a mirror
    """)

  expect planned.recipes.map(step => step.block) == [3, 0]
  expect reads(planned.recipes[0]) == [4, 5] and reads(planned.recipes[1]) == [3]
}

// The fetches and the reads that it takes to read some blocks.
fn price(is_read: [Bool], is_held: [Bool]) -> (Int, Int) {
  var fetches = 0
  for block, is_near in is_held {
    if is_read[block] and not is_near { fetches += 1 }
  }

  (fetches, is_read.count(it => it))
}

test "no cheaper choice of reads would do, unless the search stopped early" (seed: u64) {
  var rng = random.new(seed)
  layout = model.random_layout(edit rng)
  sets = model.all_data_sets(layout)
  count = layout.blocks.size
  var missing = layout.blocks.map(_ => rng.chance(0.25))
  var held = List.filled_by(layout.racks.size, rack => layout.blocks.map(it => it.rack == rack))

  tries = each(1, 1000)
  planned = plan(layout, missing, tries)
  for step in planned.recipes {
    expect step.is_cheapest or tries == 1
    rack = layout.blocks[step.block].rack
    paid = price(List.filled_by(count, block => reads(step).has(block)), held[rack])
    for choice in model.all_subsets(count) {
      is_read = List.filled_by(count, block => choice[block] and not missing[block])
      if step.is_cheapest and is_read == choice and price(is_read, held[rack]) < paid {
        expect not model.determines(sets, is_read, step.block)
      }
    }

    missing[step.block] = false
    for block in reads(step) { held[rack][block] = true }
  }
}

test "blocks that cost the same are rebuilt in the order that they were declared" {
  planned = plan_for("""
    prime 7
    racks east west
    data a b c d in east
    parity c2 in west = c
    parity a2 in west = a
    parity d2 in west = d
    parity b2 in west = b
    failure f = d b a c
    """)

  expect planned.recipes.map(step => step.block) == [0, 1, 2, 3]
}

test "each step rebuilds the cheapest block, and the first of those that tie" (seed: u64) {
  var rng = random.new(seed)
  layout = model.random_layout(edit rng)
  sets = model.all_data_sets(layout)
  var missing = layout.blocks.map(_ => rng.chance(0.5))
  var held = List.filled_by(layout.racks.size, rack => layout.blocks.map(it => it.rack == rack))

  planned = plan(layout, missing, 1000)
  for step in planned.recipes {
    var offers = List<((Int, Int), Size)>()
    for is_read in model.all_subsets(missing.size) {
      if any block in 0..missing.size { is_read[block] and missing[block] } { continue }
      for at, block in layout.blocks {
        if missing[at] and model.determines(sets, is_read, at) {
          offers.push((price(is_read, held[block.rack]), at))
        }
      }
    }

    expect offers.min() is some((_, first)) and step.block == first
    missing[step.block] = false
    for block in reads(step) { held[layout.blocks[step.block].rack][block] = true }
  }
}

fn sorted_sets(lost: Loss) -> List<List<(Size, Int)>> {
  lost.lookalikes.map(set => set.map(entry => (entry.block, entry.value))).sorted()
}

test "planning stripe by stripe gives what planning them all at once would" (seed: u64) {
  var rng = random.new(seed)
  layout = model.random_stripes(edit rng, 16)
  missing = layout.blocks.map(_ => rng.chance(0.5))
  planned = plan(layout, missing, 10_000)
  var budget = Budget(10_000)
  at_once = plan_stripe(layout, missing, edit budget)

  expect planned.recipes == at_once.recipes and planned.loss.blocks == at_once.loss.blocks
  expect sorted_sets(planned.loss) == sorted_sets(at_once.loss)
}

test "copies of a stripe get their own plans if their racks or their losses differ" (seed: u64) {
  var rng = random.new(seed)
  one = model.random_layout(edit rng)
  (alike, failure) = model.copies(one, model.random_failure(edit rng, one), 4, false)
  homes: List<Size> =
    alike.blocks.map(block => if rng.chance(0.1) { rng.below(one.racks.size) } else { block.rack })
  layout = alike.rearranged(alike.racks, homes)
  missing = alike.missing_after(failure).map(is_missing => is_missing != rng.chance(0.05))

  var budget = Budget(10_000)
  expect plan(layout, missing, 10_000).recipes == plan_stripe(layout, missing, edit budget).recipes
}
