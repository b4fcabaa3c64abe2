// The steps between the laws about step B, which keep any of the signs in a text, and signs.stet,
// which knows only how many are in each gap.
part of equipcode

// Whether the only signs are in these places. They may be the same, or lie past the end.
spec fn has_signs_at(copied: [Char], first: Int, second: Int) -> Bool {
  0 <= first <= second
    and every i in 0..copied.size { is_sign(copied[i]) == (i == first or i == second) }
}

spec fn signs_before(place: Int, first: Int, second: Int) -> Int {
  if place <= first { 0 } else if place <= second or first == second { 1 } else { 2 }
}

spec fn has_first_sign(characters: [Char], first: Int) -> Bool {
  signs_in_gap(characters, first) >= 1
}

spec fn has_second_sign(characters: [Char], first: Int, second: Int) -> Bool {
  first < second and signs_in_gap(characters, second - 1) >= if second == first + 1 { 2 } else { 1 }
}

spec fn has_others_between(copied: [Char], others: [Char], first: Int, second: Int) -> Bool {
  copied.size == others.size + signs_before(copied.size, first, second)
    and every i in 0..copied.size {
      i == first or i == second or others.get(i - signs_before(i, first, second)) == some(copied[i])
    }
}

proof fn only_separators_are_dropped(characters: [Char], copied: [Char]) {
  require can_be_read_as(characters, copied)
  claim copied.size == without_separators(characters).size + copied.count(char => is_sign(char))

  if characters.size > 0 {
    spec earlier = characters[..characters.size - 1]
    if can_be_read_as(earlier, copied)
        and (characters[earlier.size].is_space() or is_sign(characters[earlier.size])) {
      only_separators_are_dropped(earlier, copied)
    } else {
      only_separators_are_dropped(earlier, copied[..copied.size - 1])
    }
  }
}

proof fn kept_signs_were_typed(characters: [Char], copied: [Char], first: Int, second: Int) {
  require can_be_read_as(characters, copied), has_signs_at(copied, first, second)
  claim has_others_between(copied, without_separators(characters), first, second)
  claim if first < copied.size { has_first_sign(characters, first) }
  claim if first < second < copied.size { has_second_sign(characters, first, second) }

  if characters.size > 0 {
    spec earlier = characters[..characters.size - 1]
    if can_be_read_as(earlier, copied)
        and (characters[earlier.size].is_space() or is_sign(characters[earlier.size])) {
      kept_signs_were_typed(earlier, copied, first, second)
    } else {
      kept_signs_were_typed(earlier, copied[..copied.size - 1], first, second)
    }
  }
}

// Keeps just the signs that land in these places.
spec fn keeping_signs(characters: [Char], first: Int, second: Int) -> [Char] {
  claim can_be_read_as(characters, result)

  last = characters.last() else return []
  kept = keeping_signs(characters[..characters.size - 1], first, second)
  is_dropped = last.is_space() or is_sign(last) and kept.size != first and kept.size != second
  if is_dropped { kept } else { kept + [last] }
}

proof fn typed_signs_can_be_kept(characters: [Char], first: Int, second: Int) {
  spec others = without_separators(characters).size
  spec kept = keeping_signs(characters, first, second)

  require 0 <= first <= second
  require if first < others { has_first_sign(characters, first) }
  require if first < second <= others { has_second_sign(characters, first, second) }

  claim kept.size == others + signs_before(kept.size, first, second)
  claim (first < kept.size) == has_first_sign(characters, first)
  claim (first < second < kept.size) == has_second_sign(characters, first, second)
  claim has_signs_at(kept, first, second)

  if characters.size > 0 {
    typed_signs_can_be_kept(characters[..characters.size - 1], first, second)
  }
}

// The tokens that signs.stet tries for signs in these places.
spec fn tokens_keeping(short: [Token], first: Place, second: Place) -> List<Token> {
  require first <= second, short.size == if first == second { 15 } else { 14 }

  with_first = signs.with_stray(short, first)
  if first == second { with_first } else { signs.with_stray(with_first, second) }
}

proof fn kept_signs_are_strays(
  copied: [Char],
  others: [Char],
  short: [Token],
  first: Place,
  second: Place,
) {
  require copied.size == word_size, has_signs_at(copied, first, second)
  require has_others_between(copied, others, first, second), are_tokens_of(short, others)

  claim are_tokens_of(tokens_keeping(short, first, second), copied)
}

spec fn first_sign(copied: [Char]) -> Int { copied.find_where(char => is_sign(char)) else 0 }

spec fn last_sign(copied: [Char]) -> Int { copied.find_last_where(char => is_sign(char)) else 0 }

proof fn at_most_two_signs(copied: [Char], computer: Details) {
  require copied.size == word_size, is_within_two(copied, computer)
  require copied.count(char => is_sign(char)) > 0

  claim has_signs_at(copied, first_sign(copied), last_sign(copied)) and last_sign(copied) < 16

  spec tokens = tokens_of(copied)
  near_code_is_near_word(copied, tokens, computer)
  if first_sign(copied) != last_sign(copied) {
    signs.two_strays_are_all_that_is_wrong(tokens, first_sign(copied), last_sign(copied))
  }
}

proof fn doubt_keeps_at_most_two_signs(typed: [u8], computer: Details) {
  spec characters = characters_in(typed)
  claim if signs_cast_doubt(typed, computer) { without_separators(characters).size >= 14 }

  prove every copied: List<Char> {
    every meant: Details {
      if copied.size == 16 and can_be_read_as(characters, copied) and is_within_two(copied, meant) {
        without_separators(characters).size >= 14
      }
    }
  } by {
    only_separators_are_dropped(characters, copied)
    if without_separators(characters).size < 16 { at_most_two_signs(copied, meant) }
  }
}

proof fn reading_gives_a_doubt(typed: [u8], computer: Details, copied: [Char], meant: Details) {
  spec characters = characters_in(typed)
  spec others = without_separators(characters)
  spec tokens = tokens_in(typed)

  require tokens.size < word_size, details.fits(computer)
  require copied.size == word_size, can_be_read_as(characters, copied), is_within_two(copied, meant)
  require meant != computer or others.size == 14

  spec word = codeword_of(computer)
  claim any doubt: signs.Doubt { signs.is_doubt(tokens, counts_in(typed), word, doubt) }

  spec first = first_sign(copied)
  spec second = last_sign(copied)
  only_separators_are_dropped(characters, copied)
  at_most_two_signs(copied, meant)
  kept_signs_were_typed(characters, copied, first, second)
  kept_signs_are_strays(copied, others, tokens, first, second)
  near_code_is_near_word(copied, tokens_keeping(tokens, first, second), meant)

  spec found = signs.Doubt { first, second, word: codeword_of(meant) }
  prove signs.is_doubt(tokens, counts_in(typed), word, found)
}

proof fn doubt_gives_a_reading(typed: [u8], computer: Details, doubt: signs.Doubt) {
  spec characters = characters_in(typed)
  spec tokens = tokens_in(typed)

  require not is_in_step_a(typed), details.fits(computer)

  spec word = codeword_of(computer)

  require signs.is_doubt(tokens, counts_in(typed), word, doubt)

  claim signs_cast_doubt(typed, computer)

  spec copied = keeping_signs(characters, doubt.first, doubt.second)
  typed_signs_can_be_kept(characters, doubt.first, doubt.second)
  kept_signs_were_typed(characters, copied, doubt.first, doubt.second)
  kept_signs_are_strays(copied, without_separators(characters), tokens, doubt.first, doubt.second)
  near_word_is_near_code(copied, tokens_keeping(tokens, doubt.first, doubt.second), doubt.word)
}

proof fn doubt_is_recognized(typed: [u8], fit: runs.Fit) {
  spec tokens = tokens_in(typed)
  spec counts = counts_in(typed)
  spec others = without_separators(characters_in(typed)).size

  require tokens.size != word_size, runs.search(tokens) == :one_fits(fit)

  spec is_doubted = signs.cast_doubt(tokens, counts, fit.word)
  claim is_doubted == signs_cast_doubt(typed, fit.details)

  word_is_its_computers(fit.word, fit.details)
  prove every doubt: signs.Doubt {
    if signs.is_doubt(tokens, counts, fit.word, doubt) { signs_cast_doubt(typed, fit.details) }
  } by {
    doubt_gives_a_reading(typed, fit.details, doubt)
  }

  prove every copied: List<Char> {
    every meant: Details {
      if others < 16
          and copied.size == 16
          and can_be_read_as(characters_in(typed), copied)
          and is_within_two(copied, meant)
          and (meant != fit.details or others == 14) {
        is_doubted
      }
    }
  } by {
    reading_gives_a_doubt(typed, fit.details, copied, meant)
  }

  unfold signs_cast_doubt(typed, fit.details)
}

proof fn no_sign_is_counted(characters: [Char]) {
  require every char in characters { not is_sign(char) }
  claim every gap in 0..word_size { signs_in_gap(characters, gap) == 0 }

  if characters.size > 0 { no_sign_is_counted(characters[..characters.size - 1]) }
}

proof fn signs_are_dropped(typed: [u8], plain: [u8]) {
  require characters_in(plain) == without_signs(characters_in(typed)), not is_in_step_a(typed)
  claim tokens_in(plain) == tokens_in(typed)
  claim every gap in 0..word_size { counts_in(plain)[gap] == 0 }

  separators_drop_in_any_order(characters_in(typed))
  no_sign_is_counted(characters_in(plain))
}
