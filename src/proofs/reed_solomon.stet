// Why any six places of a codeword follow from the other ten.
part of reed_solomon

pub spec fn agree_outside(a: Word, b: Word, places: [Place]) -> Bool {
  every place in 0..word_size { places.has(place) or a[place] == b[place] }
}

spec fn weight_of(place: Place, ignored: [Place]) -> Int {
  claim 0 <= result < radix

  last = ignored.last() else return 1
  weight_of(place, ignored[..ignored.size - 1])
    * (locators[place] - locators[last]).floor_mod(radix) % radix
}

// The sum of `symbol * weight * locator^k` over the first `count` places.
spec fn weighted_sum(word: Word, ignored: [Place], k: Int, count: Int) -> Int {
  if not 0 < count <= word_size or k < 0 { return 0 }
  weighted_sum(word, ignored, k, count - 1)
    + word[count - 1] * weight_of(count - 1, ignored) * locators[count - 1].power(k)
}

// The same sum with k = 0, leaving out one place. It's what `solve` adds up.
spec fn sum_without(word: Word, place: Place, ignored: [Place], count: Int) -> Int {
  if not 0 < count <= word_size { return 0 }
  term = if count - 1 == place { 0 } else { word[count - 1] * weight_of(count - 1, ignored) }
  sum_without(word, place, ignored, count - 1) + term
}

// This is all that the proof needs of the locators.
proof fn locators_differ(a: Place, b: Place) { claim (locators[a] == locators[b]) == (a == b) }

proof fn weight_is_zero(place: Place, ignored: [Place]) {
  claim (weight_of(place, ignored) == 0) == ignored.has(place)

  if ignored.last() is some(last) {
    weight_is_zero(place, ignored[..ignored.size - 1])

    // The last factor is 0 only at the last ignored place.
    locators_differ(place, last)
    field.product_is_zero(
      weight_of(place, ignored[..ignored.size - 1]),
      (locators[place] - locators[last]).floor_mod(radix),
    )
  }
}

proof fn term_splits(symbol: Int, weight: Int, power: Int, x: Int, root: Int) {
  require weight >= 0
  claim (
    symbol * (weight * (x - root).floor_mod(radix) % radix) * power
      - (symbol * weight * (x * power) - root * (symbol * weight * power))
  ).floor_mod(radix) == 0
}

// Ignoring one more place turns a sum into the difference of two others.
proof fn sum_splits(word: Word, ignored: [Place], k: Int, count: Int) {
  require ignored.size > 0, k >= 0, 0 <= count <= word_size

  spec fewer = ignored[..ignored.size - 1]
  spec root = locators[ignored[ignored.size - 1]]
  claim (
    weighted_sum(word, ignored, k, count)
      - (weighted_sum(word, fewer, k + 1, count) - root * weighted_sum(word, fewer, k, count))
  ).floor_mod(radix) == 0

  if count > 0 {
    sum_splits(word, ignored, k, count - 1)
    term_splits(
      word[count - 1],
      weight_of(count - 1, fewer),
      locators[count - 1].power(k),
      locators[count - 1],
      root,
    )
  }
}

// Each ignored place uses up one of a codeword's six check equations.
proof fn sum_vanishes(codeword: Word, ignored: [Place], k: Int) {
  require passes_checks(codeword), k >= 0, ignored.size + k < check_size
  decreases ignored.size
  claim weighted_sum(codeword, ignored, k, word_size).floor_mod(radix) == 0

  if ignored.last() is some(last) {
    fewer = ignored[..ignored.size - 1]
    sum_vanishes(codeword, fewer, k)
    sum_vanishes(codeword, fewer, k + 1)
    sum_splits(codeword, ignored, k, word_size)
  }
}

// Ignored places have no weight, so it doesn't matter what `word` has there.
proof fn rest_is_known(word: Word, codeword: Word, place: Place, ignored: [Place], count: Int) {
  require agree_outside(word, codeword, ignored + [place]), 0 <= count <= word_size
  claim weighted_sum(codeword, ignored, 0, count)
    == sum_without(word, place, ignored, count)
      + if place < count { codeword[place] * weight_of(place, ignored) } else { 0 }

  if count > 0 {
    rest_is_known(word, codeword, place, ignored, count - 1)
    weight_is_zero(count - 1, ignored)
  }
}

// Only the codeword's own symbol solves the equation that's left.
proof fn one_solution(
  word: Word,
  codeword: Word,
  place: Place,
  ignored: [Place],
  solution: Symbol,
) {
  require ignored.size < check_size, not ignored.has(place)
  require passes_checks(codeword), agree_outside(word, codeword, ignored + [place])
  require solution * weight_of(place, ignored) % radix
    == (-sum_without(word, place, ignored, word_size)).floor_mod(radix)
  claim solution == codeword[place]

  sum_vanishes(codeword, ignored, 0)
  rest_is_known(word, codeword, place, ignored, word_size)
  weight_is_zero(place, ignored)
  field.factor_cancels(solution, codeword[place], weight_of(place, ignored))
}

// The check equations, solved in advance for each check symbol. This is only here to show that they
// have a solution, which `fill_in` then finds.
spec fn solved_in_advance(p: Payload) -> Word {
  [
    p[0],
    p[1],
    p[2],
    p[3],
    p[4],
    p[5],
    p[6],
    p[7],
    p[8],
    p[9],
    dot(p, [23, 28, 13, 12, 20, 13, 17, 17, 24, 16]) % radix,
    dot(p, [24, 26, 15, 9, 13, 9, 1, 5, 23, 9]) % radix,
    dot(p, [6, 15, 18, 28, 28, 14, 5, 27, 9, 10]) % radix,
    dot(p, [20, 18, 21, 3, 25, 10, 18, 1, 4, 13]) % radix,
    dot(p, [23, 15, 17, 25, 10, 1, 11, 10, 2, 15]) % radix,
    dot(p, [19, 13, 2, 9, 19, 10, 5, 26, 24, 23]) % radix,
  ]
}

spec fn dot(p: Payload, row: Payload) -> Int {
  p[0] * row[0]
    + p[1] * row[1]
    + p[2] * row[2]
    + p[3] * row[3]
    + p[4] * row[4]
    + p[5] * row[5]
    + p[6] * row[6]
    + p[7] * row[7]
    + p[8] * row[8]
    + p[9] * row[9]
}

proof fn codeword_exists(payload: Payload) { claim passes_checks(solved_in_advance(payload)) }

// Two codewords that differ do so in at least seven places.
pub proof fn close_codewords_are_equal(a: Word, b: Word, places: [Place]) {
  require passes_checks(a), passes_checks(b)
  require places.size <= check_size, agree_outside(a, b, places)
  claim a == b

  prove every place in places { a[place] == b[place] } by {
    spec ignored = places.filter(other => other != place)
    sum_vanishes(a, ignored, 0)
    rest_is_known(a, a, place, ignored, word_size)
    one_solution(a, b, place, ignored, a[place])
  }
}

pub proof fn payload_decides_checks(codeword: Word) {
  require passes_checks(codeword)
  claim add_checks(payload_of(codeword)) == codeword

  close_codewords_are_equal(add_checks(payload_of(codeword)), codeword, check_places)
}

// The check equations are those of the sticker format.
pub proof fn checks_are_the_formats(word: Word, text: [u8]) {
  require every place in 0..word_size { word[place] == sticker_format.digit(text, place) }
  claim passes_checks(word) == sticker_format.has_right_checks(text)

  prove every k in 0..check_size {
    weighted_sum(word, [], k, word_size) == sticker_format.check_sum(text, k, word_size)
  } by {
    sum_is_the_formats(word, text, k, word_size)
  }
}

proof fn sum_is_the_formats(word: Word, text: [u8], k: Int, count: Int) {
  require every place in 0..word_size { word[place] == sticker_format.digit(text, place) }
  require k >= 0, 0 <= count <= word_size
  claim weighted_sum(word, [], k, count) == sticker_format.check_sum(text, k, count)

  if count > 0 {
    sum_is_the_formats(word, text, k, count - 1)

    // The locators are the cubes of the positions.
    prove locators[count - 1] == count * count * count % 29
  }
}
