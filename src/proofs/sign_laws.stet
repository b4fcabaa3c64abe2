// The steps behind the laws about signs that are typed in place of characters.
part of equipcode

// Dropping some separators first makes no difference to dropping more.
proof fn separators_drop_in_any_order(characters: [Char]) {
  spec written = without_spaces(characters)
  spec others = without_separators(characters)
  claim without_separators(written) == others

  if characters.size > 0 {
    separators_drop_in_any_order(characters[..characters.size - 1])
  }
}

proof fn joining_hyphens_are_dropped(written: [Char]) {
  claim without_separators(without_joins(written)) == without_separators(written)

  if is_hyphenated(written) {
    separator_is_dropped(written, written.without(14), 14)
    separator_is_dropped(written.without(14), written.without(14).without(9), 9)
    separator_is_dropped(written.without(14).without(9), without_joins(written), 4)
  }
}

proof fn no_separator_is_a_question_mark(characters: [Char]) {
  claim question_marks(without_separators(characters)) == question_marks(characters)

  if characters.size > 0 {
    no_separator_is_a_question_mark(characters[..characters.size - 1])
  }
}

// No code has a separator in it, so each one that takes up a place is a wrong character.
proof fn separators_are_wrong(places: [Char], computer: Details, end: Int) {
  require places.size == word_size, details.fits(computer), 0 <= end <= word_size

  spec code = encode(computer)
  claim end - without_separators(places[..end]).size <= range_list(0, end)
    .count(place => places.get(place) != some('?') and not is_as_printed(places, code.text, place))

  if end > 0 {
    prove shows(code, reed_solomon.add_checks(details.pack(computer)))
    separators_are_wrong(places, computer, end - 1)
  }
}

proof fn whole_layout_is_refused(computer: Details, typed: [u8]) {
  spec groups = without_joins(without_spaces(characters_in(typed)))

  require details.fits(computer), groups.size == word_size
  require wrong_characters(groups, encode(computer).text) == 2

  claim decode(typed) fails _

  if places_in(typed).size == 16 { two_slips_are_refused(computer, typed) }
}

proof fn word_is_its_computers(word: Word, computer: Details) {
  require reed_solomon.passes_checks(word)
  require details.unpack(reed_solomon.payload_of(word)) == some(computer)
  claim details.fits(computer) and reed_solomon.add_checks(details.pack(computer)) == word

  details.pack_undoes_unpack(reed_solomon.payload_of(word))
  reed_solomon.payload_decides_checks(word)
}
