import random
import ./model
import ./parser

const sample = """
  prime 7
  racks r
  data a b c in r
  parity p in r = 2*a + b
  parity q in r = a + a + 3*b - p
  """

test "eliminating a block solves the shortest equation for it" {
  layout = parser.parse(sample).layout
  var equations = of_parities(layout)
  expect equations == [[2, 1, 0, 6, 0], [2, 3, 0, 6, 6]]

  expect eliminate(layout, edit equations, 2) is none
  expect eliminate(layout, edit equations, 0) is some(step) and step.pivot == [1, 4, 0, 3, 0]
  expect equations == [[0, 2, 0, 0, 6]]
}

test "equations stay true of every data set" (seed: u64) {
  var rng = random.new(seed)
  layout = model.random_layout(edit rng)
  var equations = of_parities(layout), seen = copy equations
  for _ in 0..3 {
    if eliminate(layout, edit equations, rng.below(layout.blocks.size)) is some(step) {
      seen.push(step.pivot)
      seen.extend(equations)
    }
  }

  for values in model.all_data_sets(layout) {
    for equation in seen {
      terms = List.filled_by(equation.size, block => Term { weight: equation[block], block })
      expect model.total(terms, values, layout.prime) == 0
    }
  }
}

test "undoing each elimination in turn gives back the same equations, in order" (seed: u64) {
  var rng = random.new(seed)
  layout = model.random_layout(edit rng)
  var equations = of_parities(layout), steps = List<Elimination>()
  for _ in 0..3 {
    step = eliminate(layout, edit equations, rng.below(layout.blocks.size)) else continue
    steps.push(step)
  }

  while steps.pop() is some(step) { undo(layout, edit equations, step) }
  expect equations == of_parities(layout)
}
