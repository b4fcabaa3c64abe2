// Arithmetic on symbols, modulo 29.
import ./alphabet { Symbol, radix }

pub fn reduce(number: Int) -> Symbol { number.floor_mod(radix) }

pub fn multiply(a: Symbol, b: Symbol) -> Symbol { a * b % radix }

// Returns the symbol that gives `a` when it's multiplied by `b`.
pub fn divide(a: Symbol, b: Symbol) -> Symbol {
  require b != 0

  multiply(a, inverses[b - 1])
}

// The inverses of 1 to 28.
const inverses: [Symbol; radix - 1] = [
  1, 15, 10, 22, 6, 5, 25, 11, 13, 3, 8, 17, 9, 27, 2, 20, 12, 21, 26, 16, 18, 4, 24, 23, 7, 19, 14,
  28,
]

test "dividing undoes multiplying" {
  for a in 0..radix {
    for b in 1..radix { expect divide(multiply(a, b), b) == a }
  }
}

expect reduce(-1) == 28 and reduce(58) == 0
