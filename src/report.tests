import ./parser

fn sample(prime: Int) -> Layout {
  parser.parse("prime {prime}\nracks r\ndata a b c in r").layout
}

fn sum_with(prime: Int, weights: [Int]) -> Text {
  of_sum(
    sample(prime),
    List.filled_by(weights.size, block => Term { weight: weights[block], block }),
  )
}

expect sum_with(7, []) == "0"
expect sum_with(7, [6, 3, 4]) == "-a + 3*b - 3*c"
expect sum_with(7, [-5, -6, -1]) == "2*a + b - c"
expect sum_with(2, [-1, 1]) == "a + b"

fn set_with(values: [Int]) -> Text { of_data_set(sample(7), sparse.of(sample(7), values)) }

expect set_with([0, 0, 0]) == "every block = 0"
expect set_with([0, 6, 0]) == "b = 6, every other block = 0"
expect set_with([1, 2, 3]) == "a = 1, b = 2, c = 3"
