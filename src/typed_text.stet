// What someone typed, as README.md counts it, for the laws in proved.stet.
//
// This must use none of the code that `decode` reads its input with, however alike the two look,
// or a slip there would change the laws too.
import ./sticker_format { character_at }

// Bytes are read as UTF-8, in which an invalid sequence is one character, U+FFFD.
pub spec fn characters_in(typed: [u8]) -> [Char] {
  utf8_chars(typed.utf8_lossy()).map(point => character_for(point) else '\u{fffd}')
}

spec fn character_for(point: Int) -> Char? { Char.of(try u32.of(point)) }

pub spec fn without_spaces(characters: [Char]) -> [Char] {
  characters.filter(char => not char.is_space())
}

pub spec fn is_sign(char: Char) -> Bool {
  char == '-' or char == ',' or char == '.' or char == '/' or char == '–' or char == '—'
}

pub spec fn without_signs(characters: [Char]) -> [Char] {
  characters.filter(char => not is_sign(char))
}

pub spec fn without_separators(characters: [Char]) -> [Char] {
  characters.filter(char => not char.is_space() and not is_sign(char))
}

// How many signs have just `gap` other characters before them.
pub spec fn signs_in_gap(characters: [Char], gap: Int) -> Int {
  claim result >= 0
  claim if gap > without_separators(characters).size { result == 0 }

  last = characters.last() else return 0
  earlier = characters[..characters.size - 1]
  is_in_gap = is_sign(last) and without_separators(earlier).size == gap
  signs_in_gap(earlier, gap) + if is_in_gap { 1 } else { 0 }
}

// The text with its signs, apart from three hyphens that join four groups of four.
pub spec fn as_it_stands(typed: [u8]) -> [Char] {
  without_joins(without_spaces(characters_in(typed)))
}

pub spec fn without_joins(written: [Char]) -> [Char] {
  if not is_hyphenated(written) { return written }

  written[..4] + written[5..9] + written[10..14] + written[15..]
}

pub spec fn is_hyphenated(written: [Char]) -> Bool {
  written.size == 19 and written[4] == '-' and written[9] == '-' and written[14] == '-'
}

// Whether dropping all the spaces and some of the signs from a text can leave just `places`.
pub spec fn can_be_read_as(characters: [Char], places: [Char]) -> Bool {
  last = characters.last() else return places.is_empty()
  earlier = characters[..characters.size - 1]
  if last.is_space() { return can_be_read_as(earlier, places) }

  is_sign(last) and can_be_read_as(earlier, places)
    or places.last() == some(last) and can_be_read_as(earlier, places[..places.size - 1])
}

// Whether two characters differ only in case, or as the look-alikes that README.md lists.
pub spec fn are_alike(a: Char, b: Char) -> Bool {
  a.upper_ascii() == b.upper_ascii()
    or ["0Oo", "1IiLl", "2Zz", "5Ss", "8Bb", "VvUu"].any(
      alike => alike.bytes.any(x => Char(x) == a) and alike.bytes.any(x => Char(x) == b)
    )
}

pub spec fn is_as_printed(places: [Char], sticker: [u8], place: Int) -> Bool {
  places.get(place) is some(char) and are_alike(char, Char(character_at(sticker, place)))
}

pub spec fn wrong_characters(places: [Char], sticker: [u8]) -> Int {
  range_list(0, places.size)
    .count(place => places.get(place) != some('?') and not is_as_printed(places, sticker, place))
}

pub spec fn question_marks(places: [Char]) -> Int { places.count(char => char == '?') }

// Whether the places are this sticker with one run left out or added, and no other slip but
// question marks. The run may be of any length.
pub spec fn has_one_run(places: [Char], sticker: [u8]) -> Bool {
  any start in 0..=16 { has_run_at(places, sticker, start) }
}

pub spec fn has_run_at(places: [Char], sticker: [u8], start: Int) -> Bool {
  shift = places.size - 16
  shift != 0 and 0 <= start <= min(places.size, 16) and every place in 0..16 {
    start <= place < start - shift
      or places.get(if place < start { place } else { place + shift }) is some(char)
        and (char == '?' or are_alike(char, Char(character_at(sticker, place))))
  }
}

// Whether a short or long code is within README.md's limits for repairing a run.
pub spec fn is_within_run_limits(places: [Char]) -> Bool {
  13 <= places.size <= 20 and question_marks(places) + max(16 - places.size, 0) <= 3
}
