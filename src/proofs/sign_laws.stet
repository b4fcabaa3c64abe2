// The steps behind the laws about step A, where a text is read as it stands. doubt_laws.stet builds
// on them for step B.
part of equipcode

// Dropping some separators first makes no difference to dropping more.
proof fn separators_drop_in_any_order(characters: [Char]) {
  spec others = without_separators(characters)
  claim without_separators(without_spaces(characters)) == others
  claim without_separators(without_signs(characters)) == others
  claim without_spaces(without_signs(characters)) == others

  if characters.size > 0 {
    separators_drop_in_any_order(characters[..characters.size - 1])
  }
}

proof fn joining_hyphens_are_dropped(written: [Char]) {
  claim without_separators(without_joins(written)) == without_separators(written)

  if is_hyphenated(written) {
    separator_is_dropped(written, written.without(14), 14)
    separator_is_dropped(written.without(14), written.without(14).without(9), 9)
    separator_is_dropped(written.without(14).without(9), without_joins(written), 4)
  }
}

proof fn no_separator_is_a_question_mark(characters: [Char]) {
  claim question_marks(without_separators(characters)) == question_marks(characters)

  if characters.size > 0 {
    no_separator_is_a_question_mark(characters[..characters.size - 1])
  }
}

// As it stands, a text has just its signs besides its other characters.
proof fn other_characters_are_kept(typed: [u8]) {
  spec others = without_separators(characters_in(typed))
  spec standing = as_it_stands(typed)

  claim without_separators(standing) == others and others.size <= standing.size
  claim question_marks(standing) == question_marks(others)
  claim if others.size == standing.size {
    others == standing
  } else {
    standing.any(char => is_sign(char))
  }

  separators_drop_in_any_order(characters_in(typed))
  joining_hyphens_are_dropped(without_spaces(characters_in(typed)))
  no_separator_is_a_question_mark(standing)
  prove every char in standing { not char.is_space() }
}

// No code has a separator in it, so each one that takes up a place is a wrong character.
proof fn separators_are_wrong(places: [Char], computer: Details, end: Int) {
  require places.size == word_size, details.fits(computer), 0 <= end <= word_size

  spec code = encode(computer)
  claim end - without_separators(places[..end]).size <= range_list(0, end)
    .count(place => places.get(place) != some('?') and not is_as_printed(places, code.text, place))

  if end > 0 {
    prove shows(code, codeword_of(computer))
    separators_are_wrong(places, computer, end - 1)
  }
}

proof fn near_code_is_near_word(places: [Char], tokens: [Token], computer: Details) {
  require places.size == word_size, are_tokens_of(tokens, places), details.fits(computer)

  spec word = codeword_of(computer)
  claim is_within_two(places, computer) == signs.is_near(tokens, word)

  characters_match_symbols(places, tokens, encode(computer), word)
}

proof fn near_word_is_near_code(places: [Char], tokens: [Token], word: Word) {
  require places.size == word_size, are_tokens_of(tokens, places), signs.is_near(tokens, word)
  claim details.unpack(reed_solomon.payload_of(word)) is some(computer)
    and is_within_two(places, computer)
    and codeword_of(computer) == word

  if details.unpack(reed_solomon.payload_of(word)) is some(computer) {
    word_is_its_computers(word, computer)
    near_code_is_near_word(places, tokens, computer)
  }
}

proof fn step_a_is_recognized(typed: [u8], tokens: [Token]) {
  spec standing = as_it_stands(typed)

  require without_separators(characters_in(typed)).size < word_size, standing.size == word_size
  require are_tokens_of(tokens, standing),
    repair.unreadable_count(tokens) == question_marks(standing)

  claim signs.step_a_applies(tokens) == is_in_step_a(typed)

  other_characters_are_kept(typed)
  prove every computer: Details {
    if is_within_two(standing, computer) {
      any word: Word { signs.is_near(tokens, word) }
    }
  } by {
    near_code_is_near_word(standing, tokens, computer)
  }

  prove every word: Word {
    if signs.is_near(tokens, word) {
      any computer: Details { is_within_two(standing, computer) }
    }
  } by {
    near_word_is_near_code(standing, tokens, word)
  }
}

proof fn step_a_has_at_most_two_signs(typed: [u8]) {
  spec others = without_separators(characters_in(typed))
  claim if is_in_step_a(typed) { 14 <= others.size <= 15 and as_it_stands(typed).size == 16 }

  other_characters_are_kept(typed)
  prove every computer: Details {
    if as_it_stands(typed).size == 16 and is_within_two(as_it_stands(typed), computer) {
      others.size >= 14
    }
  } by {
    separators_are_wrong(as_it_stands(typed), computer, 16)
  }
}

// A whole layout has 16 characters of any kind, with all of its groups joined by hyphens or none.
proof fn whole_layout_is_counted(computer: Details, typed: [u8]) {
  spec standing = as_it_stands(typed)

  require details.fits(computer), standing.size == word_size
  require wrong_characters(standing, encode(computer).text) <= 2

  claim places_in(typed) == standing
    or places_in(typed).size < word_size and question_marks(standing) > 3
  claim question_marks(places_in(typed)) == question_marks(standing)

  other_characters_are_kept(typed)
}
