// Arithmetic modulo a prime. Products are taken in 128 bits, so any prime that fits an Int works.

pub type Modulus = Int where it >= 2

// Returns a * b + c, reduced.
pub fn multiply_add(a: Int, b: Int, c: Int, modulus: Modulus) -> Int {
  claim result == (a * b + c).floor_mod(modulus)

  remainder = Int((i128(a) * i128(b) + i128(c)) % i128(modulus))
  if remainder < 0 { remainder + modulus } else { remainder }
}

pub fn multiply(a: Int, b: Int, modulus: Modulus) -> Int {
  claim result == (a * b).floor_mod(modulus)

  multiply_add(a, b, 0, modulus)
}

pub fn negate(a: Int, modulus: Modulus) -> Int {
  claim result == (-a).floor_mod(modulus)

  multiply(a, -1, modulus)
}

pub spec fn has_factor(number: Int) -> Bool {
  any factor in 2..number { number % factor == 0 }
}

// The extended Euclidean algorithm. Returns none if the number shares a factor with the modulus.
pub fn inverse(number: Int, modulus: Modulus) -> Int? {
  claim if result is some(found) { (found * number).floor_mod(modulus) == 1 }
  claim if result is none { number.floor_mod(modulus) == 0 or has_factor(modulus) }

  var larger: Int = modulus, larger_factor = 0
  var smaller = number.floor_mod(modulus), smaller_factor = 1
  while smaller > 1 {
    invariant (larger_factor * number - larger).floor_mod(modulus) == 0
    invariant (smaller_factor * number - smaller).floor_mod(modulus) == 0
    invariant 0 <= smaller < larger and 1 < larger <= modulus
    invariant every factor in 2..=modulus {
      if larger % factor == 0 and smaller % factor == 0 {
        modulus % factor == 0 and number.floor_mod(modulus) % factor == 0
      }
    }

    next_factor = multiply_add(-(larger / smaller), smaller_factor, larger_factor, modulus)
    next = larger % smaller
    larger_factor = replace(edit smaller_factor, next_factor)
    larger = replace(edit smaller, next)
  }

  prove if smaller == 0 {
    larger % larger == 0 and smaller % larger == 0 and modulus % larger == 0
  }

  if smaller == 1 { smaller_factor } else { none }
}

// Only a mistake in `is_prime` could lead here.
pub fn not_a_prime(modulus: Modulus) -> never {
  proved require has_factor(modulus)

  panic("the layout's prime has a factor")
}

// With these bases, the Miller-Rabin test is exact for every 64-bit number.
const bases = [2, 3, 5, 7, 11, 13, 17, 19, 23, 29, 31, 37]

pub fn is_prime(number: Modulus) -> Bool {
  bases.has(number) or bases.all(base => is_strong_probable_prime(number, base))
}

fn is_strong_probable_prime(number: Modulus, base: Int) -> Bool {
  var exponent = number - 1
  while exponent % 2 == 0 {
    exponent /= 2
    if raise(base, exponent, number) == number - 1 { return true }
  }

  raise(base, exponent, number) == 1
}

fn raise(base: Int, exponent: Int, modulus: Modulus) -> Int {
  var product = 1, square = base, left = exponent
  while left > 0 {
    if left % 2 == 1 { product = multiply(product, square, modulus) }
    square = multiply(square, square, modulus)
    left /= 2
  }

  product
}
