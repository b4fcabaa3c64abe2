// Finds the codeword that was meant by what someone typed.
part proofs/repair

import ./alphabet { Token }
import ./reed_solomon { Place, Word, agree_outside, fill_in, is_codeword, passes_checks, word_size }

// The most places that are ever repaired in one code, whether unreadable or wrong. Codewords differ
// in seven places, so the three that are left over keep two wrong characters from passing for one.
pub const max_repairs = 4

pub spec fn unreadable_count(tokens: [Token]) -> Int { tokens.count(token => token is :unreadable) }

pub spec fn wrong_count(tokens: [Token], word: Word) -> Int {
  range_list(0, word_size).count(place => is_wrong(tokens, word, place))
}

pub spec fn is_wrong(tokens: [Token], word: Word, place: Int) -> Bool {
  0 <= place < word_size
    and place < tokens.size
    and tokens[place] != :unreadable
    and tokens[place] != :symbol(word[place])
}

pub spec fn has_none_wrong(tokens: [Token], word: Word) -> Bool {
  every place in 0..word_size { not is_wrong(tokens, word, place) }
}

pub spec fn is_wrong_only_at(tokens: [Token], word: Word, first: Int, second: Int) -> Bool {
  wrong_count(tokens, word) <= 2 and every place in 0..word_size {
    place == first or place == second or not is_wrong(tokens, word, place)
  }
}

pub spec fn is_repairable(tokens: [Token], word: Word) -> Bool {
  wrong_count(tokens, word) <= 1 and unreadable_count(tokens) + wrong_count(tokens, word) <= 4
}

// Returns the codeword that `tokens` show with at most one wrong character, if there is one and it
// takes no more than `max_repairs`.
pub fn find_codeword(tokens: [Token]) -> Word? {
  require tokens.size == word_size
  claim if result is some(found) { passes_checks(found) and is_repairable(tokens, found) }

  // Up to two wrong characters never lead to a different codeword.
  claim every meant: Word {
    if passes_checks(meant) and wrong_count(tokens, meant) <= 2 {
      result == if is_repairable(tokens, meant) { some(meant) } else { none }
    }
  }

  (word, unreadable) = symbols_and_unreadable(tokens)
  if unreadable.size > max_repairs { return none }

  // Each place is suspected in turn. If none is wrong, the first suspect comes back as it was.
  for suspect in 0..word_size {
    invariant every meant: Word {
      if passes_checks(meant) and is_repairable(tokens, meant) {
        every tried in 0..suspect { not agree_outside(word, meant, [tried] + unreadable) }
      }
    }

    candidate = fill_in(word, [suspect] + copy unreadable)
    wrong = count_wrong(tokens, candidate)
    if is_codeword(candidate) and wrong <= 1 and unreadable.size + wrong <= max_repairs {
      prove every meant: Word {
        if passes_checks(meant) and wrong_count(tokens, meant) <= 2 { meant == candidate }
      } by {
        no_other_is_near(tokens, candidate, meant)
      }

      return candidate
    }
  }

  prove every meant: Word {
    if passes_checks(meant) { not is_repairable(tokens, meant) }
  } by {
    if is_repairable(tokens, meant) {
      spec suspect = culprit(tokens, meant)
      prove agree_outside(word, meant, [suspect] + unreadable)
    }
  }

  none
}

// Returns the codeword that `tokens` show with no wrong character, if there is one.
pub fn fill_in_unreadable(tokens: [Token]) -> Word? {
  require tokens.size == word_size, tokens.count(token => token is :unreadable) <= max_repairs
  claim if result is some(found) { passes_checks(found) and has_none_wrong(tokens, found) }
  claim every meant: Word {
    if passes_checks(meant) and has_none_wrong(tokens, meant) { result == some(meant) }
  }

  (word, unreadable) = symbols_and_unreadable(tokens)
  candidate = fill_in(word, unreadable)
  if count_wrong(tokens, candidate) == 0 and is_codeword(candidate) { candidate } else { none }
}

// Returns the codeword that `tokens` show with at most these two places wrong, if there is one. Two
// are too many to repair, as other places may give other codewords, so this only shows what's near.
pub fn codeword_apart_from(tokens: [Token], first: Place, second: Place) -> Word? {
  require tokens.size == word_size, tokens.count(token => token is :unreadable) <= max_repairs
  claim if result is some(found) { passes_checks(found) and wrong_count(tokens, found) <= 2 }
  claim every meant: Word {
    if passes_checks(meant) and is_wrong_only_at(tokens, meant, first, second) {
      result == some(meant)
    }
  }

  (word, unreadable) = symbols_and_unreadable(tokens)
  candidate = fill_in(word, [first, second] + unreadable)
  if count_wrong(tokens, candidate) <= 2 and is_codeword(candidate) { candidate } else { none }
}

// Returns the symbols that were typed, with 0 in the other places, and the unreadable places.
fn symbols_and_unreadable(tokens: [Token]) -> (Word, List<Place>) {
  require tokens.size == word_size
  claim result.1.size == unreadable_count(tokens)
  claim every place in 0..word_size {
    match tokens[place] {
      :symbol(symbol) => result.0[place] == symbol
      :unreadable => result.1.has(place)
      :stray => true
    }
  }

  var word: Word = [0; word_size], unreadable = List<Place>()
  for place in 0..word_size {
    match tokens[place] {
      :symbol(symbol) => word[place] = symbol
      :unreadable => unreadable.push(place)
      :stray => {}  // It's wrong whatever stands in for it.
    }
  }

  (word, unreadable)
}

fn count_wrong(tokens: [Token], word: Word) -> Int {
  require tokens.size == word_size
  claim result == wrong_count(tokens, word)

  var count = 0
  for place in 0..word_size {
    if tokens[place] != :unreadable and tokens[place] != :symbol(word[place]) { count += 1 }
  }

  count
}
