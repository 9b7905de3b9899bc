import ./layout { Term }
import ./parser

fn reading(block: Size, reads: [Size]) -> Recipe {
  Recipe { block, terms: reads.map(each => Term { weight: 1, block: each }) }
}

test "a block crosses once to each rack that reads it" {
  layout = parser.parse("""
    prime 2
    racks east west north
    data a b c in east
    data d e in west
    data f g in north
    """).layout

  // a from c, d and f; then b from a, d and g; then e from a and f.
  recipes = [reading(0, [2, 3, 5]), reading(1, [0, 3, 6]), reading(4, [0, 5])]
  expect fetches(layout, recipes) == [[3, 5], [6], [0, 5]]
  expect flows(layout, recipes) == [
    Flow { from: 1, to: 0, blocks: 1 },
    Flow { from: 2, to: 0, blocks: 2 },
    Flow { from: 0, to: 1, blocks: 1 },
    Flow { from: 2, to: 1, blocks: 1 },
  ]
}
