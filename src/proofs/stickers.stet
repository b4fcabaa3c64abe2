// Why the codes that the library prints are just the stickers that sticker_format.stet describes.
part of equipcode

proof fn text_holds_word(code: Code, word: Word) {
  require shows(code, word)

  spec text = code.text[..19]
  claim sticker_format.is_in_groups(text)
  claim every place in 0..word_size { word[place] == sticker_format.digit(text, place) }
  claim reed_solomon.passes_checks(word) == sticker_format.has_right_checks(text)

  reed_solomon.checks_are_the_formats(word, text)
}

// The first `count` digits of a text, and then zeros.
spec fn word_in(text: [u8], count: Int) -> Word {
  claim every place in 0..word_size {
    if place < count <= word_size { result[place] == sticker_format.digit(text, place) }
  }

  if not 0 < count <= word_size { return [0; word_size] }
  var word = word_in(text, count - 1)
  word[count - 1] = sticker_format.digit(text, count - 1)
  word
}

// The details decide the first ten digits, and those decide the checks.
proof fn only_one_sticker(text: [u8], computer: Details) {
  require is_sticker_for(text, computer)
  claim details.fits(computer) and text == encode(computer).text[..19]

  spec word = word_in(text, word_size)
  reed_solomon.checks_are_the_formats(word, text)
  word_is_its_computers(word, computer)
  prove every i in 0..19 { text[i] == print(word).text[i] } by {
    if i % 5 != 4 {
      prove character_at(print(word).text, i - i / 5) == print(word).text[i]
      prove character_at(text, i - i / 5) == text[i]
    }
  }
}
