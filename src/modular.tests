const largest_prime = 9_223_372_036_854_775_783

expect multiply_add(3, 4, 5, 7) == 3
expect multiply(largest_prime - 1, largest_prime - 1, largest_prime) == 1
expect negate(2, 7) == 5 and negate(0, 7) == 0
expect inverse(0, 7) is none and inverse(14, 7) is none and inverse(4, 6) is none

test "every number that a prime doesn't divide has an inverse" (number: Int) {
  for prime in [2, 3, 257, 2_147_483_647, largest_prime] {
    product = inverse(number, prime).map(found => multiply(found, number, prime))
    expect product == if number % prime == 0 { none } else { 1 }
  }
}

test "the prime test agrees with trial division" {
  for number in 2..5000 {
    var has_factor = false
    for factor in 2..=number.isqrt() {
      if number % factor == 0 { has_factor = true }
    }

    expect is_prime(number) == not has_factor
  }
}

test "the prime test isn't fooled by large pseudoprimes" {
  expect is_prime(largest_prime) and is_prime(2_305_843_009_213_693_951)
  expect not is_prime(each(3_215_031_751, 341_550_071_728_321, 3_825_123_056_546_413_051))
  expect not is_prime(Int.max_value())
}
