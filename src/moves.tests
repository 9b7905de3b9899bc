import random
import ./model
import ./parser

// The rack of each block, once a file's first failure has moved them.
fn homes_for(text: Str) -> Text {
  description = parser.parse(text)
  moved = rehome(description.layout, description.failures[0].failure).moved
  moved.blocks.map(block => "{block.name}:{moved.racks[block.rack].name}").join(" ")
}

test "a home has the fewest of the stripe, then the fewest in all, and then comes first" {
  (others, home) = each(("x y in r3", "r4"), ("x y in r4", "r3"), ("x y in r2", "r3"))
  expect homes_for("""
    prime 7
    racks r1 r2 r3 r4
    data a in r1
    parity p in r2 = a
    data {others}
    failure storm = r1
    """)
    .starts_with("a:{home} p:r2")
}

test "a crowded rack beats one that has a block of the stripe, even by a weight of 0" {
  expect homes_for("""
    prime 7
    racks r1 r2 r3 r4
    data a in r1
    data b in r3
    data x y z in r4
    parity p in r2 = a + 0*b
    failure storm = r1
    """)
    == "a:r4 b:r3 x:r4 y:r4 z:r4 p:r2"
}

test "failed blocks count, but only those that can be rebuilt leave a down rack" {
  expect homes_for("""
    prime 7
    racks r1 r2 r3 r4
    data alone a in r1
    data x in r3
    parity p in r2 = a
    parity q in r2 = a
    failure storm = r1 x q
    """)
    == "alone:r1 a:r4 x:r3 p:r2 q:r2"
}

test "nothing moves if no rack is up" {
  expect homes_for("prime 7\nracks r1 r2\ndata a in r1\nparity zero in r2 = 0*a\nfailure f = r1 r2")
    == "a:r1 zero:r2"
}

test "full racks are passed over, unless every rack that's up is full" {
  (full, home) =
    each(("r1", "r4"), ("r4", "r3"), ("r3 r4", "r2"), ("r2 r3 r4", "r4"), ("r1 r2 r3 r4", "r4"))
  expect homes_for("""
    prime 7
    racks r1 r2 r3 r4
    full {full}
    data a in r1
    parity p in r2 = a
    data x in r3
    failure storm = r1
    """)
    == "a:{home} p:r2 x:r3"
}

test "the homes are the model's" (seed: u64) {
  var rng = random.new(seed)
  (layout, failure) = model.random_outage(edit rng)
  expect rehome(layout, failure).moved == model.moved(layout, failure)
}

test "a plan in the new homes loses the same blocks, and keeps out of the down racks" (seed: u64) {
  var rng = random.new(seed)
  (layout, failure) = model.random_outage(edit rng)
  missing = layout.missing_after(failure)
  moved = rehome(layout, failure).moved
  tries = each(0, 1000)
  planned = repair.plan(moved, missing, tries)
  expect planned.loss == repair.plan(layout, missing, tries).loss

  for step in planned.recipes {
    for block in step.terms.map(term => term.block) + [step.block] {
      expect failure.racks.has(moved.blocks[block].rack)
        == (failure.racks.size == layout.racks.size)
    }
  }
}
