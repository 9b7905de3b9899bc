// Linear equations between blocks, and the elimination of an unknown from them.
import ./layout { Layout, Term, is_data_set, term_value, weighted_sum, zeros }
import ./modular

part proofs/equations

// A coefficient for each block. It says that the blocks, each times its coefficient, add up to 0.
pub type Equation = List<Int>

pub spec fn left_side(equation: [Int], values: [Int]) -> Int {
  last = equation.last() else return 0
  at = equation.size - 1
  left_side(equation[..at], values) + last * (values.get(at) else 0)
}

pub spec fn fits(layout: Layout, equation: [Int]) -> Bool {
  equation.size == layout.blocks.size
    and every coefficient in equation { 0 <= coefficient < layout.prime }
}

// The equation is true whatever data the layout stores.
pub spec fn holds(layout: Layout, equation: [Int]) -> Bool {
  fits(layout, equation) and every values: List<Int> {
    if is_data_set(layout, values) { left_side(equation, values).floor_mod(layout.prime) == 0 }
  }
}

pub spec fn all_hold(layout: Layout, equations: [Equation]) -> Bool {
  every equation in equations { holds(layout, equation) }
}

pub spec fn none_mention(equations: [Equation], block: Int) -> Bool {
  every equation in equations { equation.get(block) == 0 }
}

pub spec fn solves(layout: Layout, values: [Int], equation: [Int]) -> Bool {
  left_side(equation, values).floor_mod(layout.prime) == 0
}

pub spec fn is_solution(layout: Layout, values: [Int], equations: [Equation]) -> Bool {
  fits(layout, values) and every equation in equations { solves(layout, values, equation) }
}

// The values, with one changed so that they solve that block's pivot.
pub spec fn filled_in(layout: Layout, values: [Int], pivot: [Int], block: Int) -> [Int] {
  value = values.get(block) else return values
  values.with_item_at(block, (value - left_side(pivot, values)).floor_mod(layout.prime))
}

// This data set has those values in all the known blocks.
pub spec fn is_completion(layout: Layout, unknown: [Bool], values: [Int], data_set: [Int]) -> Bool {
  is_data_set(layout, data_set)
    and values.size == data_set.size
    and every at in 0..values.size { unknown.get(at) == true or data_set[at] == values[at] }
}

// The equations say all that there is to say about the known blocks: whatever solves them is part
// of a data set.
pub spec fn say_all(layout: Layout, equations: [Equation], unknown: [Bool]) -> Bool {
  every values: List<Int> {
    if is_solution(layout, values, equations) {
      any data_set: List<Int> { is_completion(layout, unknown, values, data_set) }
    }
  }
}

// An equation for each parity block.
pub fn of_parities(layout: Layout) -> List<Equation> {
  claim all_hold(layout, result)
  claim every values: List<Int> {
    if is_solution(layout, values, result) { is_data_set(layout, values) }
  }

  var equations = List<Equation>()
  for at, block in layout.blocks {
    if block.sum is some(terms) { equations.push(of_parity(layout, at, terms)) }
  }

  equations
}

fn of_parity(layout: Layout, parity: Size, terms: [Term]) -> Equation {
  proved require parity < layout.blocks.size
  proved require layout.blocks[parity].sum is some(sum) and sum == terms
  claim holds(layout, result)
  claim every values: List<Int> {
    if fits(layout, values) and solves(layout, values, result) {
      values[parity] == weighted_sum(terms, values).floor_mod(layout.prime)
    }
  }

  var equation = List.filled(layout.blocks.size, 0)
  add_term(layout, edit equation, Term { weight: -1, block: parity })
  for at, term in terms {
    invariant every values: List<Int> {
      if values.size == layout.blocks.size {
        left_side(equation, values).floor_mod(layout.prime)
          == (weighted_sum(terms[..at], values) - values[parity]).floor_mod(layout.prime)
      }
    }

    add_term(layout, edit equation, term)
  }

  equation
}

fn add_term(layout: Layout, edit equation: Equation, term: Term) {
  proved require fits(layout, equation)
  claim fits(layout, equation)
  claim every values: List<Int> {
    left_side(equation, values).floor_mod(layout.prime)
      == (left_side(old equation, values) + term_value(term, values)).floor_mod(layout.prime)
  }

  equation[term.block] = modular.multiply_add(1, term.weight, equation[term.block], layout.prime)
}

// An equation that was solved for an unknown block. No other pivot mentions that block.
pub data Pivot { block: Size, equation: Equation }

// The parity equations, once the unknowns are eliminated. The spares mention only known blocks.
pub data Reduced { pivots: List<Pivot>, spares: List<Equation> }

// Each is solved for a block of its own, which no other mentions.
pub spec fn are_pivots(layout: Layout, pivots: [Pivot]) -> Bool {
  (every pivot in pivots { holds(layout, pivot.equation) }) and every row in 0..pivots.size {
    every column in 0..pivots.size {
      pivots[row].equation.get(pivots[column].block) == if row == column { 1 } else { 0 }
    }
  }
}

// Only a data set solves them all.
pub spec fn imply_the_parities(layout: Layout, pivots: [Pivot], spares: [Equation]) -> Bool {
  every values: List<Int> {
    if is_solution(layout, values, spares)
        and every pivot in pivots { solves(layout, values, pivot.equation) } {
      is_data_set(layout, values)
    }
  }
}

pub spec fn is_reduced(layout: Layout, unknown: [Bool], reduced: Reduced) -> Bool {
  unknown.size == layout.blocks.size
    and are_pivots(layout, reduced.pivots)
    and (every pivot in reduced.pivots { unknown.get(pivot.block) == true })
    and all_hold(layout, reduced.spares)
    and say_all(layout, reduced.spares, unknown)
    and imply_the_parities(layout, reduced.pivots, reduced.spares)
    and every block in 0..unknown.size {
      if unknown[block] { none_mention(reduced.spares, block) }
    }
}

// Gauss-Jordan elimination. An unknown gets no pivot if the equations leave it free.
pub fn reduce(layout: Layout, unknown: [Bool]) -> Reduced {
  proved require unknown.size == layout.blocks.size
  claim is_reduced(layout, unknown, result)

  var pivots = List<Pivot>(), spares = of_parities(layout)
  for block, is_unknown in unknown {
    invariant are_pivots(layout, pivots)
      and every pivot in pivots { pivot.block < block and unknown[pivot.block] }
    invariant all_hold(layout, spares) and imply_the_parities(layout, pivots, spares)
    invariant every done in 0..block {
      if unknown[done] { none_mention(spares, done) }
    }

    if not is_unknown { continue }
    spec before = spares
    step = eliminate(layout, edit spares, block) else continue
    proof the_rest_say_all(layout, before, step.pivot, spares, unknown, block)
    add_pivot(layout, edit pivots, Pivot { block, equation: step.pivot })
  }

  Reduced { pivots, spares }
}

fn add_pivot(layout: Layout, edit pivots: List<Pivot>, take new: Pivot) {
  proved require are_pivots(layout, pivots) and are_pivots(layout, [new])
  proved require every earlier in pivots { new.equation.get(earlier.block) == 0 }
  claim are_pivots(layout, pivots)
  claim pivots.map(pivot => pivot.block) == (old pivots).map(pivot => pivot.block) + [new.block]
  claim every values: List<Int> {
    if every pivot in pivots { solves(layout, values, pivot.equation) } {
      solves(layout, values, new.equation)
        and every pivot in old pivots { solves(layout, values, pivot.equation) }
    }
  }

  for edit earlier in pivots {
    substitute(layout, edit earlier.equation, new.equation, new.block)
  }

  pivots.push(new)
}

pub spec fn is_elimination(
  layout: Layout,
  before: [Equation],
  pivot: [Int],
  rest: [Equation],
) -> Bool {
  every values: List<Int> {
    if is_solution(layout, values, rest) and solves(layout, values, pivot) {
      is_solution(layout, values, before)
    }
  }
}

// The pivot that eliminated a block, and what it takes to put the equations back as they were.
pub data Elimination {
  pivot: Equation,
  original: Equation,       // the pivot, before it was solved for the block
  position: Size,           // where that was among the equations
  coefficients: List<Int>,  // what the block's coefficient was in each of the others
}

pub spec fn can_undo(
  layout: Layout,
  step: Elimination,
  rest: [Equation],
  before: [Equation],
) -> Bool {
  before.size == rest.size + 1
    and step.position < before.size
    and before[step.position] == step.original
    and step.coefficients.size == rest.size
    and every at in 0..rest.size {
      earlier = before[if at < step.position { at } else { at + 1 }]
      is_plus_multiple(earlier, rest[at], step.coefficients[at], step.pivot, layout.prime)
    }
}

// Solves one of the equations for a block, takes it out, and substitutes it into the others.
// Returns none if no equation mentions the block. The shortest is chosen, to keep the others short.
pub fn eliminate(layout: Layout, edit equations: List<Equation>, block: Size) -> Elimination? {
  proved require block < layout.blocks.size and all_hold(layout, equations)
  claim all_hold(layout, equations) and none_mention(equations, block)
  claim if result is some(step) { holds(layout, step.pivot) and step.pivot[block] == 1 }
  claim every other in 0..layout.blocks.size {
    if none_mention(old equations, other) {
      none_mention(equations, other) and if result is some(step) { step.pivot[other] == 0 }
    }
  }

  claim if result is not none { equations.size < old equations.size }

  // Nothing is forgotten: what solves the pivot and the rest solves all that there were.
  claim if result is none { equations == old equations }
  claim if result is some(step) { is_elimination(layout, old equations, step.pivot, equations) }
  claim if result is some(step) { can_undo(layout, step, equations, old equations) }

  position = try find_shortest(equations, block)
  original = equations.remove(position)
  pivot = solve_for(layout, original, block)
  coefficients = equations.map(equation => equation[block])
  for edit equation in equations { substitute(layout, edit equation, pivot, block) }
  Elimination { pivot, original, position, coefficients }
}

pub fn undo(layout: Layout, edit equations: List<Equation>, take step: Elimination) {
  proved require all_hold(layout, equations) and holds(layout, step.pivot)
  proved require step.position <= equations.size == step.coefficients.size
  claim every before: List<Equation> {
    if can_undo(layout, old step, old equations, before) { equations == before }
  }

  for at, coefficient in step.coefficients {
    invariant every row, equation in equations {
      if row < at {
        is_plus_multiple(
          equation,
          (old equations)[row],
          step.coefficients[row],
          step.pivot,
          layout.prime,
        )
      } else {
        equation == (old equations)[row]
      }
    }

    if coefficient != 0 {
      add_multiple(layout, edit equations[at], coefficient, step.pivot)
    }
  }

  equations.insert(step.position, step.original)
}

fn find_shortest(equations: [Equation], block: Size) -> Size? {
  claim if result is none { none_mention(equations, block) }

  var shortest: Size? = none, fewest_terms = 0
  for at, equation in equations {
    if equation[block] == 0 { continue }

    terms = equation.count(coefficient => coefficient != 0)
    if shortest is none or terms < fewest_terms {
      shortest = at
      fewest_terms = terms
    }
  }

  shortest
}

// Scales an equation so that the block's coefficient is 1.
pub fn solve_for(layout: Layout, equation: [Int], block: Size) -> Equation {
  proved require block < layout.blocks.size and holds(layout, equation) and equation[block] != 0
  claim holds(layout, result) and result[block] == 1
  claim every at in 0..result.size { (result[at] == 0) == (equation[at] == 0) }
  claim every values: List<Int> {
    if solves(layout, values, result) { solves(layout, values, equation) }
  }

  factor = modular.inverse(equation[block], layout.prime) else modular.not_a_prime(layout.prime)
  var scaled = List.filled(equation.size, 0)
  add_multiple(layout, edit scaled, factor, equation)
  proof scaling_can_be_undone(layout, scaled, factor, equation, block)
  scaled
}

// Cancels a block out of an equation, by a pivot that was solved for that block.
pub fn substitute(layout: Layout, edit equation: Equation, pivot: [Int], block: Size) {
  proved require block < layout.blocks.size and holds(layout, equation) and holds(layout, pivot)
  claim holds(layout, equation)
  claim if pivot[block] == 1 { equation[block] == 0 }
  claim is_plus_multiple(old equation, equation, (old equation)[block], pivot, layout.prime)
  claim every at in 0..pivot.size {
    if pivot[at] == 0 { equation[at] == (old equation)[at] }
  }

  claim every values: List<Int> {
    if solves(layout, values, pivot) {
      solves(layout, values, equation) == solves(layout, values, old equation)
    }
  }

  if equation[block] != 0 { add_multiple(layout, edit equation, -equation[block], pivot) }
}

fn add_multiple(layout: Layout, edit equation: Equation, factor: Int, other: [Int]) {
  proved require holds(layout, equation) and holds(layout, other)
  claim holds(layout, equation)
  claim is_plus_multiple(equation, old equation, factor, other, layout.prime)
  claim every values: List<Int> {
    if solves(layout, values, other) {
      solves(layout, values, equation) == solves(layout, values, old equation)
    }
  } by {
    left_side_is_linear(equation, old equation, factor, other, layout.prime, values)
  }

  for at, coefficient in other {
    if coefficient != 0 {
      equation[at] = modular.multiply_add(factor, coefficient, equation[at], layout.prime)
    }
  }

  proof adding_a_multiple_holds(layout, equation, old equation, factor, other)
}
