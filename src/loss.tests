import ./parser

fn sample() -> Layout {
  parser.parse("prime 7\nracks r\ndata a b c in r\nparity p in r = a + 2*b").layout
}

test "one lookalike does for all the blocks that it changes" {
  expect declare(sample(), [true, true, true, false])
    == Loss { blocks: [0, 1, 2], lookalikes: [[0, 0, 0, 0], [5, 1, 0, 0], [0, 0, 1, 0]] }
}

test "false evidence is rejected" {
  unknown = [true, true, false, false]
  expect is_evidence(sample(), [[0, 0, 0, 0], [5, 1, 0, 0]], unknown)

  expect not is_evidence(sample(), [[0, 0, 0, 0], [1, 1, 0, 0]], unknown)  // p is wrong.
  expect not is_evidence(sample(), [[0, 0, 0, 0], [1, 1, 0, 3]], unknown)  // p tells them apart.
  expect not is_evidence(sample(), [[0, 0, 0, 0], [7, 7, 0, 0]], unknown)  // 7 is 0 again.
  expect not is_evidence(sample(), [[0, 0, 0, 0], [0, 0, 0, 0]], unknown)
  expect not is_evidence(sample(), [], unknown)
}
