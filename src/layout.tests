// p = a + 2*b and q = 3*p, modulo 7.
fn sample() -> Layout {
  p: List<Term> = [Term { weight: 1, block: 0 }, Term { weight: 2, block: 1 }]
  q: List<Term> = [Term { weight: 3, block: 2 }]
  blocks: List<Block> = [
    Block { name: "a", rack: 0, sum: none },
    Block { name: "b", rack: 1, sum: none },
    Block { name: "p", rack: 0, sum: p },
    Block { name: "q", rack: 1, sum: q },
  ]
  racks: List<Rack> = [Rack { name: "east" }, Rack { name: "west" }]
  Layout { prime: 7, racks: Frozen.of(racks), blocks }
}

test "a data set has a reduced value for each block, and the right parities" {
  claim is_data_set(sample(), [3, 4, 4, 5])
  claim not is_data_set(sample(), [3, 4, 4, 6])
  claim not is_data_set(sample(), [10, 4, 4, 5])
  claim not is_data_set(sample(), [3, 4, 4])
}

test "a failure takes out its racks' blocks, and those that it names" {
  failure = Failure { racks: [0], blocks: [3] }
  expect sample().missing_after(failure) == [true, false, true, true]
}
