part of repair

// Values that solve the spares are part of a data set. If they're 0 in all that's read, then so is
// the block, since those reads can't tell that data set from the zeros.
proof fn the_search_covers_every_method(
  layout: Layout,
  unknown: [Bool],
  equation: [Int],
  spares: [Equation],
  block: Size,
) {
  require holds(layout, equation),
    is_sole_unknown(equation, unknown, block),
    say_all(layout, spares, unknown)
  claim every is_read: List<Bool> {
    if could_rebuild(layout, unknown, is_read, block) {
      would_do(layout, block, equation, spares, is_read)
    }
  } by {
    prove every values: List<Int> {
      if is_solution(layout, values, spares) and is_zero_in(values, is_read, block) {
        solves(layout, values, equation)
      }
    } by {
      prove every data_set: List<Int> {
        if is_completion(layout, unknown, values, data_set) { solves(layout, values, equation) }
      } by {
        prove look_alike(layout, is_read.map(each => not each), data_set, zeros(layout))
        prove data_set[block] == 0
        equations.left_sides_differ_by_one_block(equation, values, data_set, block)
      }
    }
  }
}
