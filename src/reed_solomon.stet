// A Reed-Solomon code modulo 29, with ten symbols of payload and six of check.
//
// Each place in a word has a number of its own, its locator. A word is a codeword if the sum of
// `symbol * locator^k` over its places is 0, for each k from 0 to 5. Two codewords then differ in
// at least seven places, and any six places can be worked out from the other ten.
part proofs/reed_solomon

import ./alphabet { Symbol, radix }
import ./details { Payload, payload_size }
import ./field { divide, multiply, reduce }
import ./sticker_format

const check_size = 6
pub const word_size = payload_size + check_size

pub type Word = [Symbol; word_size]
pub type Place = Int where 0 <= it < word_size

// The cubes of 1 to 16. With the usual 1, 2, 3… or 1, 2, 4…, a code that begins with 0 would be
// another computer's code after that 0 was moved to the end. Printed stickers depend on these.
const locators: Word = [1, 8, 27, 6, 9, 13, 24, 19, 4, 14, 26, 17, 22, 18, 11, 7]

const check_places: [Place; check_size] = [10, 11, 12, 13, 14, 15]

// The definition of a codeword, for claims.
pub spec fn passes_checks(word: Word) -> Bool {
  opaque
  every k in 0..check_size { weighted_sum(word, [], k, word_size).floor_mod(radix) == 0 }
}

// Returns the codeword that begins with `payload`.
pub fn add_checks(payload: Payload) -> Word {
  claim passes_checks(result) and payload_of(result) == payload

  var word: Word = [0; word_size]
  for place in 0..payload_size { word[place] = payload[place] }
  proof codeword_exists(payload)
  fill_in(word, check_places)
}

pub fn payload_of(word: Word) -> Payload {
  claim result == word[..payload_size]

  var payload: Payload = [0; payload_size]
  for place in 0..payload_size { payload[place] = word[place] }
  payload
}

pub fn is_codeword(word: Word) -> Bool {
  claim result == passes_checks(word)

  for k in 0..check_size {
    if syndrome(word, k) != 0 { return false }
  }

  true
}

fn syndrome(word: Word, k: Int) -> Symbol {
  require 0 <= k < check_size
  claim result == weighted_sum(word, [], k, word_size).floor_mod(radix)
  claim never panics

  var sum = 0
  for place in 0..word_size {
    invariant 0 <= sum <= place * radix.power(check_size)

    prove 0 <= locators[place].power(k) <= radix.power(check_size - 1)
    sum += word[place] * locators[place].pow(k)
  }

  reduce(sum)
}

// Works out the `unknown` places from the rest. If a codeword agrees with `word` everywhere else,
// this returns it.
pub fn fill_in(word: Word, unknown: [Place]) -> Word {
  require unknown.size <= check_size
  claim every codeword: Word {
    if passes_checks(codeword) and agree_outside(word, codeword, unknown) { result == codeword }
  }

  var filled = word
  for at, place in unknown {
    invariant every codeword: Word {
      if passes_checks(codeword) and agree_outside(word, codeword, unknown) {
        agree_outside(filled, codeword, unknown[at..])
      }
    }

    filled[place] = solve(word, place, unknown.filter(other => other != place))
  }

  filled
}

// Works out the symbol at `place`, without relying on those at the `ignored` places.
//
// The weights are a polynomial in the locator, of degree 5 at most, so a codeword's weighted sum
// is 0. They're 0 at the ignored places, which leaves one equation with one unknown.
fn solve(word: Word, place: Place, ignored: [Place]) -> Symbol {
  require ignored.size < check_size, not ignored.has(place)
  claim every codeword: Word {
    if passes_checks(codeword) and agree_outside(word, codeword, ignored + [place]) {
      result == codeword[place]
    }
  }

  var rest = 0
  for other in 0..word_size {
    invariant rest == sum_without(word, place, ignored, other)

    if other != place { rest += word[other] * weight(other, ignored) }
  }

  solution = divide(reduce(-rest), weight(place, ignored))
  prove every codeword: Word {
    if passes_checks(codeword) and agree_outside(word, codeword, ignored + [place]) {
      solution == codeword[place]
    }
  } by {
    one_solution(word, codeword, place, ignored, solution)
  }

  solution
}

// This is 0 at the ignored places, and nowhere else.
fn weight(place: Place, ignored: [Place]) -> Symbol {
  claim result == weight_of(place, ignored)

  var product: Symbol = 1
  for other in ignored {
    product = multiply(product, reduce(locators[place] - locators[other]))
  }

  product
}
