import ./parser

fn sample() -> Layout {
  parser.parse("prime 7\nracks r\ndata a b c in r\nparity p in r = a + 2*b").layout
}

test "one lookalike does for all the blocks that it changes" {
  unknown = [true, true, true, false]
  sets: List<List<Int>> = [[0, 0, 0, 0], [5, 1, 0, 0], [0, 0, 1, 0]]
  expect declare(sample(), unknown, equations.reduce(sample(), unknown))
    == Loss { blocks: [0, 1, 2], lookalikes: sets.map(values => sparse.of(sample(), values)) }
}
