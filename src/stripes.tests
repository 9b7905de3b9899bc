import ./parser

test "blocks are in the same stripe just if a chain of sums links them" {
  layout = parser.parse("""
    prime 7
    racks east west
    data a b c alone in east
    parity p in west = c
    parity q in west = 2*b
    parity r in east = a - p
    """).layout

  found = split(layout).stripes
  expect found.map(stripe => stripe.blocks) == [[0, 2, 4, 6], [1, 5], [3]]
  expect found[1].layout
    == parser.parse("prime 7\nracks east west\ndata b in east\nparity q in west = 2*b").layout
}
