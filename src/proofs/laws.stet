// The steps between the laws in proved.stet, which speak of characters, and the modules' claims,
// which speak of symbols.
part of equipcode

spec fn shows(code: Code, word: Word) -> Bool {
  code.text[4] == ' '
    and code.text[9] == ' '
    and code.text[14] == ' '
    and code.text[19] == 0
    and every place in 0..word_size { character_at(code, place) == alphabet.printed(word[place]) }
}

// Whether `repairs` are those that the places before `end` need, in order.
spec fn lists_damage(repairs: [Repair], marks: [Mark], word: Word, end: Int) -> Bool {
  if marks.size != word_size or not 0 <= end <= word_size { return false }

  is_ordered = every i in 1..repairs.size { repairs[i - 1].position < repairs[i].position }
  is_complete = every place in 0..end {
    repairs.any(listed => listed.position == place + 1) == (marks[place] != :symbol(word[place]))
  }

  is_accurate = every listed in repairs {
    listed.position <= end
      and listed.character == alphabet.printed(word[listed.position - 1])
      and (listed.damage is :unreadable) == (marks[listed.position - 1] is :unreadable)
  }

  is_ordered and is_complete and is_accurate
}

proof fn characters_match_symbols(marks: [Mark], code: Code, word: Word) {
  require marks.size == word_size, shows(code, word)
  claim every place in 0..word_size {
    is_as_printed(marks, code, place) == (marks[place] == :symbol(word[place]))
  }

  claim wrong_characters(marks, code) == repair.wrong_count(marks, word)
}

proof fn compare_as_symbols(marks: [Mark], computer: Details) {
  require details.fits(computer), marks.size == word_size

  spec word = reed_solomon.add_checks(details.pack(computer))
  claim wrong_characters(marks, encode(computer)) == repair.wrong_count(marks, word)

  characters_match_symbols(marks, encode(computer), word)
}

proof fn reading_is_of_a_codeword(marks: [Mark]) {
  require read_marks(marks) succeeds

  spec code = encode(details_in(read_marks(marks)))
  claim marks.size == word_size
    and repair.find_codeword(marks) is some(word)
    and code == print(word)
    and every place in 0..word_size {
      is_as_printed(marks, code, place) == (marks[place] == :symbol(word[place]))
    }

  if repair.find_codeword(marks) is some(word) {
    details.pack_undoes_unpack(reed_solomon.payload_of(word))
    reed_solomon.payload_decides_checks(word)
    characters_match_symbols(marks, print(word), word)
  }
}
