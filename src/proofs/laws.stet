// The steps between the laws in proved.stet, which speak of characters, and the modules' claims,
// which speak of symbols.
part of equipcode

spec fn shows(code: Code, word: Word) -> Bool {
  code.text[4] == ' '
    and code.text[9] == ' '
    and code.text[14] == ' '
    and code.text[19] == 0
    and every place in 0..word_size {
      character_at(code.text, place) == alphabet.printed(word[place])
    }
}

// Whether `repairs` are those that the marks need, in order.
spec fn lists_damage(repairs: [Repair], marks: [Mark], word: Word) -> Bool {
  if marks.size != word_size { return false }

  is_ordered = every i in 1..repairs.size { repairs[i - 1].position < repairs[i].position }
  is_complete = every place in 0..word_size {
    repairs.any(listed => listed.position == place + 1) == (marks[place] != :symbol(word[place]))
  }

  is_accurate = every listed in repairs {
    listed.character == alphabet.printed(word[listed.position - 1])
      and (listed.damage is :unreadable) == (marks[listed.position - 1] is :unreadable)
  }

  is_ordered and is_complete and is_accurate
}

proof fn each_place_has_its_mark(characters: [Char]) {
  spec places = characters.filter(char => not is_separator(char))
  spec marks = alphabet.marks_in(characters)
  claim marks.size == places.size
  claim every place in 0..places.size { alphabet.mark_of(places[place]) == some(marks[place]) }
  claim repair.unreadable_count(marks) == question_marks(places)

  if characters.size > 0 { each_place_has_its_mark(characters[..characters.size - 1]) }
}

proof fn characters_match_symbols(typed: [u8], code: Code, word: Word) {
  spec places = places_in(typed)
  spec marks = marks_of(typed)

  require places.size == word_size, shows(code, word)

  claim marks.size == word_size
  claim every place in 0..word_size {
    is_as_printed(places, code.text, place) == (marks[place] == :symbol(word[place]))
      and (places[place] == '?') == (marks[place] is :unreadable)
  }

  claim wrong_characters(places, code.text) == repair.wrong_count(marks, word)
}

proof fn compare_as_symbols(typed: [u8], computer: Details) {
  spec places = places_in(typed)
  spec marks = marks_of(typed)

  require details.fits(computer), places.size == word_size

  spec word = reed_solomon.add_checks(details.pack(computer))
  claim marks.size == word_size and question_marks(places) == repair.unreadable_count(marks)
  claim wrong_characters(places, encode(computer).text) == repair.wrong_count(marks, word)

  characters_match_symbols(typed, encode(computer), word)
}

proof fn some_place_is_damaged(marks: [Mark], word: Word) {
  require marks.size == word_size
  require repair.wrong_count(marks, word) + repair.unreadable_count(marks) >= 1
  claim any place in 0..word_size { marks[place] != :symbol(word[place]) }
}

proof fn reading_is_of_a_codeword(typed: [u8]) {
  spec places = places_in(typed)
  spec marks = marks_of(typed)

  require decode(typed) succeeds

  spec code = encode(details_in(decode(typed)))
  claim places.size == word_size
    and marks.size == word_size
    and repair.find_codeword(marks) is some(word)
    and code == print(word)
    and every place in 0..word_size {
      is_as_printed(places, code.text, place) == (marks[place] == :symbol(word[place]))
        and (places[place] == '?') == (marks[place] is :unreadable)
    }

  if repair.find_codeword(marks) is some(word) {
    details.pack_undoes_unpack(reed_solomon.payload_of(word))
    reed_solomon.payload_decides_checks(word)

    // So the code of the details returned is the codeword that was found.
    characters_match_symbols(typed, print(word), word)
  }
}

proof fn symbol_reads_back(symbol: alphabet.Symbol) {
  claim alphabet.printed(symbol) < 128
  claim alphabet.mark_of(Char(alphabet.printed(symbol))) == some(:symbol(symbol))
}

proof fn groups_read_back(characters: [Char], word: Word, end: Int) {
  require characters.size == 19, 0 <= end <= 19
  require every i in 0..19 {
    alphabet.mark_of(characters[i])
      == if i % 5 == 4 { none } else { some(:symbol(word[i - i / 5])) }
  }

  spec marks = alphabet.marks_in(characters[..end])
  claim marks.size == end - end / 5
  claim every place in 0..marks.size { marks[place] == :symbol(word[place]) }

  if end > 0 { groups_read_back(characters, word, end - 1) }
}

proof fn printed_code_reads_back(code: Code, word: Word) {
  require shows(code, word)

  spec marks = marks_of(code.text[..19])
  claim marks.size == word_size
  claim every place in 0..word_size { marks[place] == :symbol(word[place]) }

  prove every i in 0..19 {
    code.text[i] < 128
      and alphabet.mark_of(Char(code.text[i]))
        == if i % 5 == 4 { none } else { some(:symbol(word[i - i / 5])) }
  } by {
    if i % 5 != 4 {
      prove character_at(code.text, i - i / 5) == code.text[i]
      symbol_reads_back(word[i - i / 5])
    }
  }

  groups_read_back(characters_of(code.text[..19]), word, 19)
}

proof fn clean_marks_are_exact(marks: [Mark], computer: Details) {
  require details.fits(computer), marks.size == word_size

  spec word = reed_solomon.add_checks(details.pack(computer))

  require every place in 0..word_size { marks[place] == :symbol(word[place]) }

  claim read_marks(marks) == :exact(computer)

  prove repair.wrong_count(marks, word) == 0 and repair.unreadable_count(marks) == 0
}

proof fn alike_character_gives_same_mark(a: Char, b: Char) {
  require are_alike(a, b)
  claim alphabet.mark_of(a) == alphabet.mark_of(b)
}

proof fn alike_characters_give_same_marks(a: [Char], b: [Char]) {
  require a.size == b.size, every i in 0..a.size { are_alike(a[i], b[i]) }
  claim alphabet.marks_in(a) == alphabet.marks_in(b)

  if a.size > 0 {
    alike_characters_give_same_marks(a[..a.size - 1], b[..b.size - 1])
    alike_character_gives_same_mark(a[a.size - 1], b[b.size - 1])
  }
}

proof fn separator_gives_no_mark(spaced: [Char], plain: [Char], at: Size) {
  require at < spaced.size, alphabet.mark_of(spaced[at]) is none, plain == spaced.without(at)
  claim alphabet.marks_in(spaced) == alphabet.marks_in(plain)

  if at < plain.size {
    separator_gives_no_mark(spaced[..spaced.size - 1], plain[..plain.size - 1], at)
  }
}
