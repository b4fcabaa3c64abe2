// The steps between the laws in proved.stet, which speak of characters, and the modules' claims,
// which speak of symbols.
part of equipcode

// The tokens that `decode` reads. Only proofs use this, but it has to be an ordinary function. It
// builds lists, which could run out of memory, and the prover supposes that such code returns only
// if it isn't called through a spec function.
fn tokens_in(typed: [u8]) -> List<Token> {
  spec places = places_in(typed)

  claim are_tokens_of(result, places) and repair.unreadable_count(result) == question_marks(places)

  text = separators.scan(characters_of(typed))
  proof if text.others.size < word_size and text.as_it_stands is some(characters) {
    step_a_is_recognized(typed, tokens_of(characters))
  }

  tokens_to_read(text)
}

spec fn counts_in(typed: [u8]) -> signs.Counts {
  claim every gap in 0..word_size {
    result[gap] == min(signs_in_gap(characters_in(typed), gap), 2)
  }

  separators.scan(characters_of(typed)).sign_counts
}

// What `decode` does once it has the tokens and the counts of signs.
spec fn answer_to(tokens: [Token], counts: signs.Counts) -> Reading fails Refusal {
  if tokens.size == word_size { read_tokens(tokens) } else { :repaired(repair_run(tokens, counts)) }
}

proof fn decode_in_steps(typed: [u8]) {
  spec tokens = tokens_in(typed)
  spec counts = counts_in(typed)

  claim if answer_to(tokens, counts) returns reading { decode(typed) == reading }
  claim if answer_to(tokens, counts) fails refusal { decode(typed) fails refusal }
}

// The symbols that `encode` prints for a computer.
spec fn codeword_of(computer: Details) -> Word fails BadDetail {
  reed_solomon.add_checks(details.pack(computer))
}

// A codeword that holds a computer's details is the one that's printed for that computer.
proof fn word_is_its_computers(word: Word, computer: Details) {
  require reed_solomon.passes_checks(word)
  require details.unpack(reed_solomon.payload_of(word)) == some(computer)
  claim details.fits(computer) and codeword_of(computer) == word

  details.pack_undoes_unpack(reed_solomon.payload_of(word))
  reed_solomon.payload_decides_checks(word)
}

spec fn are_tokens_of(tokens: [Token], places: [Char]) -> Bool {
  tokens.size == places.size
    and every place in 0..places.size { alphabet.token_of(places[place]) == tokens[place] }
}

spec fn shows(code: Code, word: Word) -> Bool {
  code.text[4] == ' '
    and code.text[9] == ' '
    and code.text[14] == ' '
    and code.text[19] == 0
    and every place in 0..word_size {
      character_at(code.text, place) == alphabet.printed(word[place])
    }
}

// Whether `repairs` are those that the tokens need, in order.
spec fn lists_damage(repairs: [Repair], tokens: [Token], word: Word) -> Bool {
  if tokens.size != word_size { return false }

  is_ordered = every i in 1..repairs.size { repairs[i - 1].position < repairs[i].position }
  is_complete = every place in 0..word_size {
    repairs.any(listed => listed.position == place + 1) == (tokens[place] != :symbol(word[place]))
  }

  is_accurate = every listed in repairs {
    listed.position <= word_size
      and listed.character == alphabet.printed(word[listed.position - 1])
      and listed.damage
        == if tokens[listed.position - 1] is :unreadable { :unreadable } else { :wrong }
  }

  is_ordered and is_complete and is_accurate
}

proof fn characters_match_symbols(places: [Char], tokens: [Token], code: Code, word: Word) {
  require places.size == word_size, are_tokens_of(tokens, places), shows(code, word)

  claim every place in 0..word_size {
    is_as_printed(places, code.text, place) == (tokens[place] == :symbol(word[place]))
      and (places[place] == '?') == (tokens[place] is :unreadable)
  }

  claim wrong_characters(places, code.text) == repair.wrong_count(tokens, word)
}

proof fn compare_as_symbols(typed: [u8], computer: Details) {
  spec places = places_in(typed)
  spec tokens = tokens_in(typed)

  require details.fits(computer), places.size == word_size

  spec word = codeword_of(computer)
  claim tokens.size == word_size and question_marks(places) == repair.unreadable_count(tokens)
  claim wrong_characters(places, encode(computer).text) == repair.wrong_count(tokens, word)

  characters_match_symbols(places, tokens, encode(computer), word)
}

proof fn some_place_is_damaged(tokens: [Token], word: Word) {
  require tokens.size == word_size
  require repair.wrong_count(tokens, word) + repair.unreadable_count(tokens) >= 1
  claim any place in 0..word_size { tokens[place] != :symbol(word[place]) }
}

proof fn reading_is_of_a_codeword(typed: [u8]) {
  spec places = places_in(typed)
  spec tokens = tokens_in(typed)

  require decode(typed) succeeds, places.size == word_size

  spec code = encode(details_in(decode(typed)))
  claim tokens.size == word_size
    and repair.find_codeword(tokens) is some(word)
    and code == print(word)
    and every place in 0..word_size {
      is_as_printed(places, code.text, place) == (tokens[place] == :symbol(word[place]))
        and (places[place] == '?') == (tokens[place] is :unreadable)
    }

  if repair.find_codeword(tokens) is some(word) {
    word_is_its_computers(word, details_in(decode(typed)))
    characters_match_symbols(places, tokens, print(word), word)
  }
}

proof fn symbol_reads_back(symbol: alphabet.Symbol) {
  spec char = Char(alphabet.printed(symbol))
  claim alphabet.printed(symbol) < 128 and not char.is_space() and not is_sign(char)
  claim alphabet.token_of(char) == :symbol(symbol)
}

spec fn spells(characters: [Char], word: Word, at: Int) -> Bool {
  if not 0 <= at < 19 or characters.size != 19 { return false }

  char = characters[at]
  if at % 5 == 4 { return char == ' ' }
  not char.is_space()
    and not is_sign(char)
    and alphabet.token_of(char) == :symbol(word[at - at / 5])
}

proof fn groups_read_back(characters: [Char], word: Word, end: Int) {
  require characters.size == 19, 0 <= end <= 19
  require every i in 0..19 { spells(characters, word, i) }

  spec places = without_separators(characters[..end])
  claim places.size == end - end / 5
  claim every place in 0..places.size { alphabet.token_of(places[place]) == :symbol(word[place]) }

  if end > 0 { groups_read_back(characters, word, end - 1) }
}

proof fn printed_code_reads_back(code: Code, word: Word) {
  require shows(code, word)

  spec tokens = tokens_in(code.text[..19])
  claim tokens.size == word_size
  claim every place in 0..word_size { tokens[place] == :symbol(word[place]) }

  prove every i in 0..19 {
    code.text[i] < 128 and spells(code.text[..19].map(byte => Char(byte)), word, i)
  } by {
    if i % 5 != 4 { prove character_at(code.text, i - i / 5) == code.text[i] }
  }

  groups_read_back(characters_of(code.text[..19]), word, 19)
}

proof fn clean_tokens_are_exact(tokens: [Token], computer: Details) {
  require details.fits(computer), tokens.size == word_size

  spec word = codeword_of(computer)

  require every place in 0..word_size { tokens[place] == :symbol(word[place]) }

  claim read_tokens(tokens) == :exact(computer)

  // The codeword is found, and no place differs from it.
  prove repair.find_codeword(tokens) == some(word)
  prove list_repairs(tokens, word).first() is none
}

proof fn alike_character_gives_same_token(a: Char, b: Char) {
  require are_alike(a, b)
  claim alphabet.token_of(a) == alphabet.token_of(b)
}

spec fn are_all_alike(a: [Char], b: [Char]) -> Bool {
  a.size == b.size and every i in 0..a.size { are_alike(a[i], b[i]) }
}

proof fn alike_characters_have_same_separators(a: [Char], b: [Char]) {
  require are_all_alike(a, b)
  claim are_all_alike(without_spaces(a), without_spaces(b))
  claim are_all_alike(without_separators(a), without_separators(b))
  claim every gap in 0..word_size { signs_in_gap(a, gap) == signs_in_gap(b, gap) }

  if a.size > 0 {
    alike_characters_have_same_separators(a[..a.size - 1], b[..b.size - 1])
  }
}

proof fn alike_characters_give_same_tokens(a: [Char], b: [Char]) {
  require are_all_alike(a, b)
  claim tokens_of(a) == tokens_of(b)

  prove every i in 0..a.size { tokens_of(a)[i] == tokens_of(b)[i] } by {
    alike_character_gives_same_token(a[i], b[i])
  }
}

proof fn alike_places_give_same_tokens(a: [u8], b: [u8]) {
  require are_all_alike(without_separators(characters_in(a)), without_separators(characters_in(b)))
  require are_all_alike(without_spaces(characters_in(a)), without_spaces(characters_in(b)))

  claim tokens_in(a) == tokens_in(b)

  spec first = separators.scan(characters_of(a))
  spec second = separators.scan(characters_of(b))
  prove are_all_alike(as_it_stands(a), as_it_stands(b))
  alike_characters_give_same_tokens(first.others, second.others)
  if first.as_it_stands is some(one) and second.as_it_stands is some(other) {
    alike_characters_give_same_tokens(one, other)
  }
}

proof fn separator_is_dropped(spaced: [Char], plain: [Char], at: Size) {
  require at < spaced.size, plain == spaced.without(at)
  require spaced[at].is_space() or is_sign(spaced[at])
  claim without_separators(spaced) == without_separators(plain)
  claim if spaced[at].is_space() { without_spaces(spaced) == without_spaces(plain) }
  claim if spaced[at].is_space() {
    every gap in 0..word_size { signs_in_gap(spaced, gap) == signs_in_gap(plain, gap) }
  }

  if at < plain.size {
    separator_is_dropped(spaced[..spaced.size - 1], plain[..plain.size - 1], at)
  }
}
