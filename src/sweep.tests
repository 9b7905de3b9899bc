import random
import ./model
import ./parser

test "weights that are alike modulo the prime make a smaller combination fatal" {
  (prime, fatal) = each((5, "[0, 1]"), (7, "[0, 1, 2]"))
  layout = parser.parse("""
    prime {prime}
    racks r0 r1 r2 r3
    data a in r0
    data b in r1
    parity p in r2 = a + b
    parity q in r3 = a + 6*b
    """).layout

  expect smallest_fatal(layout, each(0, 1)) is none
  expect smallest_fatal(layout, Int.max_value()) is some(racks) and "{racks}" == fatal
}

test "finds the first of the smallest combinations that lose data" (seed: u64) {
  var rng = random.new(seed)
  layout = if each(false, true) {
    model.random_stripes(edit rng, 9)
  } else {
    model.random_layout(edit rng)
  }

  fatal = model.fatal_combinations(layout)
  for max_racks in 0..8 {
    expect smallest_fatal(layout, max_racks) == fatal.first_where(racks => racks.size <= max_racks)
  }
}

test "a later stripe may have the smaller combination, or the earlier of two that tie" {
  (homes, fatal) = each((["r3", "r3"], "[3]"), (["r3", "r0"], "[0, 3]"), (["r1", "r3"], "[1, 2]"))
  layout = parser.parse("""
    prime 2
    racks r0 r1 r2 r3
    data a in r1
    parity a2 in r2 = a
    data b in {homes[0]}
    parity b2 in {homes[1]} = b
    """).layout

  expect smallest_fatal(layout, 4) is some(racks) and "{racks}" == fatal
}
