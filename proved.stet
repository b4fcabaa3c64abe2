// The rules in NOTES.md, as laws about `encode` and `decode`. Each compares what was typed with the
// printed code, character by character. A place counts from 0, and a position from 1.
part of equipcode

// Rule 1. The text of a code, up to its zero byte, gives back its details.
pub proof fn a_code_reads_back(computer: Details) {
  require details.fits(computer)

  claim decode(encode(computer).text[..19]) == :exact(computer)

  word = reed_solomon.add_checks(details.pack(computer))
  printed_code_reads_back(encode(computer), word)
  clean_marks_are_exact(marks_of(encode(computer).text[..19]), computer)
}

// Rule 2. Any one wrong character is corrected, and question marks are filled in, up to four
// repairs in all.
pub proof fn a_slip_is_repaired(computer: Details, typed: [u8]) {
  spec marks = marks_of(typed)

  require details.fits(computer), marks.size == 16

  spec wrong = wrong_characters(marks, encode(computer))

  require wrong <= 1, 1 <= wrong + question_marks(marks) <= 4

  claim decode(typed) is :repaired(repaired) and repaired.details == computer

  compare_as_symbols(marks, computer)
}

// Rule 3. Any two wrong characters are refused, however many question marks there are.
pub proof fn two_slips_are_refused(computer: Details, typed: [u8]) {
  spec marks = marks_of(typed)

  require details.fits(computer), marks.size == 16
  require wrong_characters(marks, encode(computer)) == 2

  claim decode(typed) fails _

  compare_as_symbols(marks, computer)
}

// The harm behind rules 2 and 3: a slip or two never gives another computer's details.
pub proof fn never_another_computer(computer: Details, typed: [u8]) {
  spec marks = marks_of(typed)

  require details.fits(computer), wrong_characters(marks, encode(computer)) <= 2

  claim if decode(typed) returns reading { details_in(reading) == computer }

  if marks.size == 16 { compare_as_symbols(marks, computer) }
}

// Rule 4. Changing the case of letters, or swapping look-alikes, never changes the result.
pub proof fn case_and_look_alikes_are_ignored(a: [u8], b: [u8]) {
  spec first = characters_of(a)
  spec second = characters_of(b)

  require first.size == second.size
  require every i in 0..first.size {
    alphabet.are_alike(first[i].upper_ascii(), second[i].upper_ascii())
  }

  claim if decode(a) returns reading { decode(b) == reading }
  claim if decode(a) fails refusal { decode(b) fails refusal }

  alike_characters_give_same_marks(first, second)
}

// Rule 4. Nor does a space or a hyphen, wherever it's put.
pub proof fn spaces_are_ignored(spaced: [u8], plain: [u8], at: Size) {
  spec characters = characters_of(spaced)

  require characters.get(at) is some(extra) and (extra.is_space() or extra == '-')
  require characters_of(plain) == characters.without(at)

  claim if decode(plain) returns reading { decode(spaced) == reading }
  claim if decode(plain) fails refusal { decode(spaced) fails refusal }

  separator_gives_no_mark(characters, characters_of(plain), at)
}

// Rule 5. Whatever is typed, it's called exact only if it's the very code of the details returned.
pub proof fn exact_means_unchanged(typed: [u8], computer: Details) {
  spec marks = marks_of(typed)

  require decode(typed) returns :exact(found) and found == computer

  claim marks.size == 16
  claim every place in 0..16 { is_as_printed(marks, encode(computer), place) }

  reading_is_of_a_codeword(marks)
}

// Rule 5. Otherwise the repairs are just the places that differ from that code, in order.
pub proof fn repairs_are_all_reported(typed: [u8], repaired: Repaired) {
  spec marks = marks_of(typed)
  spec repairs = repaired.repairs

  require decode(typed) returns :repaired(found) and found == repaired

  claim marks.size == 16 and repaired.code == encode(repaired.details) and not repairs.is_empty()
  claim every place in 0..16 {
    repairs.any(listed => listed.position == place + 1)
      == not is_as_printed(marks, repaired.code, place)
  }

  claim every listed in repairs {
    listed.character == character_at(repaired.code, listed.position - 1)
      and (listed.damage is :unreadable) == (marks[listed.position - 1] is :unreadable)
  }

  claim every i in 1..repairs.size { repairs[i - 1].position < repairs[i].position }

  reading_is_of_a_codeword(marks)
}

// Rule 7. Every code is printed in the format that README.md describes.
pub proof fn a_code_is_in_the_format(computer: Details) {
  require details.fits(computer)

  claim is_sticker_for(encode(computer).text[..19], computer) and encode(computer).text[19] == 0

  text_holds_word(encode(computer), reed_solomon.add_checks(details.pack(computer)))
}

// Rule 7. A sticker in that format gives its details, whichever version printed it.
pub proof fn a_sticker_keeps_its_meaning(sticker: [u8], computer: Details) {
  require is_sticker_for(sticker, computer)

  claim decode(sticker) == :exact(computer)

  only_one_sticker(sticker, computer)
  a_code_reads_back(computer)
}

spec fn character_at(code: Code, place: Int) -> u8 {
  if 0 <= place < 16 { code.text[place + place / 4] } else { 0 }
}

spec fn is_as_printed(marks: [Mark], code: Code, place: Int) -> Bool {
  marks.get(place) is some(:symbol(symbol))
    and alphabet.printed(symbol) == character_at(code, place)
}

spec fn wrong_characters(marks: [Mark], code: Code) -> Int {
  range_list(0, marks.size)
    .count(place => marks.get(place) != some(:unreadable) and not is_as_printed(marks, code, place))
}

spec fn question_marks(marks: [Mark]) -> Int { marks.count(mark => mark is :unreadable) }

spec fn details_in(reading: Reading) -> Details {
  match reading {
    :exact(computer) => computer
    :repaired(repaired) => repaired.details
  }
}
