// What someone typed, as README.md counts it, for the laws in proved.stet.
//
// This must use none of the code that `decode` reads its input with, however alike the two look,
// or a slip there would change the laws too.
import ./sticker_format { character_at }

// Bytes are read as UTF-8, in which an invalid sequence is one character, U+FFFD.
pub spec fn characters_in(typed: [u8]) -> [Char] {
  utf8_chars(typed.utf8_lossy()).map(point => character_for(point) else '\u{fffd}')
}

spec fn character_for(point: Int) -> Char? { Char.of(try u32.of(point)) }

pub spec fn is_separator(char: Char) -> Bool { char.is_space() or char == '-' }

// The characters that take up a place in a code.
pub spec fn places_in(typed: [u8]) -> [Char] {
  characters_in(typed).filter(char => not is_separator(char))
}

// Whether two characters differ only in case, or as the look-alikes that README.md lists.
pub spec fn are_alike(a: Char, b: Char) -> Bool {
  a.upper_ascii() == b.upper_ascii()
    or ["0Oo", "1IiLl", "2Zz", "5Ss", "8Bb", "VvUu"].any(
      alike => alike.bytes.any(x => Char(x) == a) and alike.bytes.any(x => Char(x) == b)
    )
}

pub spec fn is_as_printed(places: [Char], sticker: [u8], place: Int) -> Bool {
  places.get(place) is some(char) and are_alike(char, Char(character_at(sticker, place)))
}

pub spec fn wrong_characters(places: [Char], sticker: [u8]) -> Int {
  range_list(0, places.size)
    .count(place => places.get(place) != some('?') and not is_as_printed(places, sticker, place))
}

pub spec fn question_marks(places: [Char]) -> Int { places.count(char => char == '?') }
