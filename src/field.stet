// Arithmetic on symbols, modulo 29.
import ./alphabet { Symbol, radix }

pub fn reduce(number: Int) -> Symbol { number.floor_mod(radix) }

pub fn multiply(a: Symbol, b: Symbol) -> Symbol { a * b % radix }

// Returns the symbol that gives `a` when it's multiplied by `b`.
pub fn divide(a: Symbol, b: Symbol) -> Symbol {
  require b != 0
  claim result * b % radix == a

  multiply(a, inverses[b - 1])
}

// The inverses of 1 to 28.
const inverses: [Symbol; radix - 1] = [
  1, 15, 10, 22, 6, 5, 25, 11, 13, 3, 8, 17, 9, 27, 2, 20, 12, 21, 26, 16, 18, 4, 24, 23, 7, 19, 14,
  28,
]

test "dividing undoes multiplying" {
  for a in 0..radix {
    for b in 1..radix { expect divide(multiply(a, b), b) == a }
  }
}

expect reduce(-1) == 28 and reduce(58) == 0

// A product is a multiple of a prime only if one of its factors is.
pub proof fn product_is_zero(a: Symbol, b: Symbol) {
  claim (a * b % radix == 0) == (a == 0 or b == 0)
}

pub proof fn factor_cancels(a: Symbol, b: Symbol, factor: Symbol) {
  require factor != 0, a * factor % radix == b * factor % radix
  claim a == b by { cases factor }
}
