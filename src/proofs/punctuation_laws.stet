// The steps behind the laws about punctuation and hyphens that are typed in place of characters.
part of equipcode

fn counted_in(typed: [u8]) -> punctuation.Counted? {
  spec places = punctuated_places(characters_in(typed))

  claim (result is not none) == is_padded(characters_in(typed))
  claim if result is some(counted) {
    repair.unreadable_count(counted.marks) == question_marks(places)
      and typed_text.is_first_punctuation(places, counted.at)
      and counted.marks[counted.at] is :stray
      and every place in 0..word_size { alphabet.mark_of(places[place]) == counted.marks[place] }
  }

  counted_of(separators.remove(characters_of(typed)))
}

fn search_in(typed: [u8]) -> runs.Search {
  marks = marks_in(typed)
  if marks.size == word_size { return :nothing_fits }

  counted = counted_in(typed) else return runs.search(marks)
  punctuation.search(marks, counted)
}

// The 16 marks that `decode` reads, if it reads any.
fn chosen_in(typed: [u8]) -> List<Mark>? {
  claim if result is some(chosen) { chosen.size == word_size }

  marks = marks_in(typed)
  if marks.size != word_size { return none }

  counted = counted_in(typed) else return marks
  punctuation.choose(marks, counted)
}

proof fn decode_in_steps(typed: [u8]) {
  spec chosen = chosen_in(typed)
  spec found = search_in(typed)

  claim if chosen is some(marks) and read_marks(marks) returns reading { decode(typed) == reading }
  claim if chosen is some(marks) and read_marks(marks) fails refusal { decode(typed) fails refusal }
  claim if chosen is none and places_in(typed).size == 16 { decode(typed) fails :too_many_mistakes }
  claim if places_in(typed).size != 16 {
    (decode(typed) succeeds)
      == (found is :one_fits(_) and not may_be_two_slips(characters_in(typed)))
  }
}

// Dropping some separators first makes no difference to dropping more.
proof fn separators_drop_in_any_order(characters: [Char]) {
  spec written = without_spaces(characters)
  spec others = without_separators(characters)
  claim without_separators(written) == others
  claim without_separators(keeping_hyphens(characters)) == others
  claim without_separators(keeping_punctuation(characters)) == others
  claim keeping_hyphens(written) == keeping_hyphens(characters)
  claim keeping_punctuation(written) == keeping_punctuation(characters)

  if characters.size > 0 {
    separators_drop_in_any_order(characters[..characters.size - 1])
  }
}

proof fn joining_hyphens_are_dropped(written: [Char]) {
  claim without_separators(without_joins(written)) == without_separators(written)
  claim keeping_punctuation(without_joins(written)) == keeping_punctuation(written)

  if is_hyphenated(written) {
    separator_is_dropped(written, written.without(14), 14)
    separator_is_dropped(written.without(14), written.without(14).without(9), 9)
    separator_is_dropped(written.without(14).without(9), without_joins(written), 4)
  }
}

// However the places are counted, they differ only in their separators.
proof fn other_characters_are_kept(characters: [Char]) {
  spec others = without_separators(characters)
  claim without_separators(punctuated_places(characters)) == others
  claim without_separators(places_among(characters)) == others

  separators_drop_in_any_order(characters)
  joining_hyphens_are_dropped(without_spaces(characters))
  joining_hyphens_are_dropped(keeping_hyphens(characters))
}

proof fn no_separator_is_a_question_mark(characters: [Char]) {
  claim question_marks(without_separators(characters)) == question_marks(characters)

  if characters.size > 0 {
    no_separator_is_a_question_mark(characters[..characters.size - 1])
  }
}

proof fn question_marks_are_kept(characters: [Char]) {
  claim question_marks(punctuated_places(characters)) == question_marks(places_among(characters))

  other_characters_are_kept(characters)
  no_separator_is_a_question_mark(punctuated_places(characters))
}

// No code has a separator in it, so each one that takes up a place is a wrong character.
proof fn separators_are_wrong(places: [Char], computer: Details, end: Int) {
  require places.size == word_size, details.fits(computer), 0 <= end <= word_size

  spec code = encode(computer)
  claim end - without_separators(places[..end]).size <= range_list(0, end)
    .count(place => places.get(place) != some('?') and not is_as_printed(places, code.text, place))

  if end > 0 {
    prove shows(code, reed_solomon.add_checks(details.pack(computer)))
    separators_are_wrong(places, computer, end - 1)
  }
}

// A whole layout has 16 characters of any kind, with all of its groups joined by hyphens or none.
proof fn whole_layout_is_counted(characters: [Char]) {
  spec groups = without_joins(without_spaces(characters))

  require groups.size == word_size

  claim punctuated_places(characters) == groups
  claim without_separators(characters) == without_separators(groups)
  claim is_padded(characters) or keeping_hyphens(characters) == without_spaces(characters)

  separators_drop_in_any_order(characters)
  joining_hyphens_are_dropped(without_spaces(characters))
}

proof fn whole_layout_is_refused(computer: Details, typed: [u8]) {
  spec groups = without_joins(without_spaces(characters_in(typed)))

  require details.fits(computer), groups.size == word_size
  require wrong_characters(groups, encode(computer).text) == 2

  claim decode(typed) fails _

  whole_layout_is_counted(characters_in(typed))
  if is_padded(characters_in(typed)) {
    two_slips_with_punctuation_are_refused(computer, typed)
  } else {
    // Two hyphens are refused for the code's length, and one takes up a place.
    separators_are_wrong(groups, computer, 16)
    if places_in(typed).size == 16 { two_slips_are_refused(computer, typed) }
  }
}

proof fn padding_needs_a_wrong_hyphen(typed: [u8]) {
  spec characters = characters_in(typed)
  spec marks = marks_in(typed)

  claim if is_padded(characters) and places_in(typed).size == word_size {
    every word: Word { repair.wrong_count(marks, word) >= 1 }
  }

  if is_padded(characters) and places_in(typed).size == word_size {
    other_characters_are_kept(characters)
    prove without_separators(punctuated_places(characters)).size < word_size
    prove places_in(typed).has('-')
    prove places_in(typed).find('-') is some(place) and marks[place] is :stray
  }
}

proof fn padded_is_never_exact(typed: [u8]) {
  claim if is_padded(characters_in(typed)) { not (decode(typed) returns :exact(_)) }

  padding_needs_a_wrong_hyphen(typed)
  decode_in_steps(typed)
  if is_padded(characters_in(typed))
      and chosen_in(typed) is some(marks)
      and repair.find_codeword(marks) is some(word) {
    // Whether the hyphen or the punctuation takes up a place, it's wrong there.
    if counted_in(typed) is some(counted) { prove repair.is_wrong(counted.marks, word, counted.at) }
    prove repair.wrong_count(marks, word) >= 1
  }
}

proof fn compare_counted(typed: [u8], computer: Details) {
  require details.fits(computer), is_padded(characters_in(typed))

  spec places = punctuated_places(characters_in(typed))
  spec word = reed_solomon.add_checks(details.pack(computer))
  claim counted_in(typed) is some(counted)
    and wrong_characters(places, encode(computer).text) == repair.wrong_count(counted.marks, word)

  if counted_in(typed) is some(counted) {
    characters_match_symbols(places, counted.marks, encode(computer), word)
  }
}

proof fn near_words_are_slips(typed: [u8]) {
  spec whole = counted_in(typed)
  claim every word: Word {
    if whole is some(counted) and is_a_computers(word) {
      punctuation_may_be_slips(typed, repair.wrong_count(counted.marks, word))
    }
  } by {
    if whole is not none
        and is_a_computers(word)
        and details.unpack(reed_solomon.payload_of(word)) is some(computer) {
      word_is_its_computers(word, computer)
      compare_counted(typed, computer)
    }
  }
}

spec fn is_a_computers(word: Word) -> Bool {
  reed_solomon.passes_checks(word) and details.unpack(reed_solomon.payload_of(word)) is not none
}

proof fn word_is_its_computers(word: Word, computer: Details) {
  require reed_solomon.passes_checks(word)
  require details.unpack(reed_solomon.payload_of(word)) == some(computer)
  claim details.fits(computer) and reed_solomon.add_checks(details.pack(computer)) == word

  details.pack_undoes_unpack(reed_solomon.payload_of(word))
  reed_solomon.payload_decides_checks(word)
}

// With 15 other characters, a run that's left out at the punctuation is one wrong character there.
proof fn fit_in_place_is_a_slip(typed: [u8]) {
  spec marks = marks_in(typed)

  claim if counted_in(typed) is some(counted) and marks.size == 15 {
    every word: Word {
      runs.matches_at(marks, word, counted.at) == (repair.wrong_count(counted.marks, word) == 1)
    }
  }

  if counted_in(typed) is some(counted) and marks.size == 15 {
    one_mark_is_dropped(characters_in(typed), counted.at)
    prove every word: Word {
      runs.matches_at(marks, word, counted.at) == (repair.wrong_count(counted.marks, word) == 1)
    } by {
      stray_is_a_gap(marks, counted.marks, counted.at, word)
    }
  }
}

proof fn one_mark_is_dropped(characters: [Char], at: Size) {
  spec places = punctuated_places(characters)

  require places.size == word_size, at < word_size, is_punctuation(places[at])
  require places_among(characters).size == 15

  claim places_among(characters) == places.without(at)

  other_characters_are_kept(characters)
  separator_is_dropped(places, places.without(at), at)
}

proof fn stray_is_a_gap(short: [Mark], whole: [Mark], at: Size, word: Word) {
  require whole.size == word_size, at < word_size, whole[at] is :stray, short == whole.without(at)
  claim runs.matches_at(short, word, at) == (repair.wrong_count(whole, word) == 1)
}

proof fn slip_in_a_short_code(computer: Details, typed: [u8]) {
  spec places = punctuated_places(characters_in(typed))

  require details.fits(computer), is_padded(characters_in(typed)), places_in(typed).size != 16
  require wrong_characters(places, encode(computer).text) == 1

  claim not may_be_two_slips(characters_in(typed))
  claim if search_in(typed) is :one_fits(fit) { fit.details == computer }
  claim if question_marks(places) <= 3 and no_other_fits(places_in(typed), computer) {
    search_in(typed) is :one_fits(_)
  }

  separators_are_wrong(places, computer, 16)
  other_characters_are_kept(characters_in(typed))
  prove places_in(typed).size == 15
  question_marks_are_kept(characters_in(typed))
  compare_counted(typed, computer)
  fit_in_place_is_a_slip(typed)

  spec word = reed_solomon.add_checks(details.pack(computer))
  prove counted_in(typed) is some(counted)
    and runs.is_fit(marks_in(typed), runs.Fit { word, details: computer, start: counted.at })
  prove every fit: runs.Fit {
    if runs.is_fit(marks_in(typed), fit) and no_other_fits(places_in(typed), computer) {
      fit.word == word
    }
  } by {
    fit_is_a_run(typed, fit)
  }
}

proof fn slip_beside_a_hyphen(computer: Details, typed: [u8]) {
  spec places = punctuated_places(characters_in(typed))

  require details.fits(computer), is_padded(characters_in(typed)), places_in(typed).size == 16
  require wrong_characters(places, encode(computer).text) == 1

  claim if decode(typed) returns reading {
    reading is :repaired(repaired) and repaired.details == computer
  }

  claim if question_marks(places) <= 3 and no_other_fits(places_in(typed), computer) {
    decode(typed) succeeds
  }

  compare_counted(typed, computer)
  question_marks_are_kept(characters_in(typed))
  padding_needs_a_wrong_hyphen(typed)
  padded_is_never_exact(typed)
  decode_in_steps(typed)
  if marks_in(typed).size == word_size
      and repair.find_codeword(marks_in(typed)) is some(word)
      and details.unpack(reed_solomon.payload_of(word)) is some(other) {
    word_is_its_computers(word, other)
    compare_as_symbols(typed, other)
  }
}

proof fn punctuation_is_dropped(characters: [Char]) {
  spec plain = without_punctuation(characters)
  claim without_separators(plain) == without_separators(characters)
  claim keeping_hyphens(plain) == keeping_hyphens(characters)

  if characters.size > 0 { punctuation_is_dropped(characters[..characters.size - 1]) }
}

proof fn padding_needs_punctuation(characters: [Char]) {
  require every char in characters { not is_punctuation(char) }
  claim not is_padded(characters)
}

proof fn alike_places_are_counted_alike(a: [u8], b: [u8]) {
  spec first = punctuated_places(characters_in(a))
  spec second = punctuated_places(characters_in(b))

  require are_all_alike(first, second)

  claim counted_in(a) == counted_in(b)

  prove every i in 0..first.size {
    alphabet.mark_of(first[i]) == alphabet.mark_of(second[i])
      and is_punctuation(first[i]) == is_punctuation(second[i])
  } by {
    alike_character_gives_same_mark(first[i], second[i])
  }
}
