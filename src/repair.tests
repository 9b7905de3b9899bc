import random
import ./layout { Term }
import ./model
import ./parser

// The plan for a file's first failure.
fn plan_for(text: Str) -> Plan {
  description = parser.parse(text)
  plan(description.layout, description.layout.missing_after(description.failures[0]))
}

test "two unknowns are solved from two parities" {
  planned = plan_for("""
    prime 7
    racks east west
    data a b in east
    parity p in west = a + b
    parity q in west = a + 2*b
    failure f = east
    """)

  // a = 2*p - q, and -5 is 2 modulo 7.
  terms: List<Term> = [Term { weight: -5, block: 2 }, Term { weight: -1, block: 3 }]
  expect planned.recipes.map(each => each.block) == [0, 1]
  expect planned.recipes[0].terms == terms
}

test "a plan rebuilds what the survivors determine, and shows the rest to be lost" (seed: u64) {
  var rng = random.new(seed)
  layout = model.random_layout(edit rng)
  missing = layout.blocks.map(_ => rng.chance(0.4))
  survives = missing.map(is_missing => not is_missing)
  sets = model.all_data_sets(layout)
  can_know = List.filled_by(missing.size, block => model.determines(sets, survives, block))
  planned = plan(layout, missing)

  for values in sets {
    var stored = List.filled_by(values.size, at => if missing[at] { -1 } else { values[at] })
    for step in planned.recipes {
      expect stored[step.block] == -1 and step.terms.all(term => stored[term.block] != -1)
      stored[step.block] = model.total(step.terms, stored, layout.prime)
    }

    expect stored == List.filled_by(values.size, at => if can_know[at] { values[at] } else { -1 })
  }

  lookalikes = planned.loss.lookalikes
  expect lookalikes.all(values => sets.has(values))
  for block, is_known in can_know {
    expect planned.loss.blocks.has(block) == not is_known
    expect lookalikes.all(values => values[block] == lookalikes[0][block]) == is_known
  }
}
