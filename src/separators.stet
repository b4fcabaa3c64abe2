// Tells the characters that take up a place in a code from the spaces, hyphens and punctuation
// around them.
import ./reed_solomon { Place, word_size }
import ./typed_text {
  is_padded, keeping_hyphens, keeping_punctuation, may_be_two_slips, places_among,
  punctuated_places, without_separators, without_spaces,
}

// The size of a code whose four groups are joined by hyphens.
const hyphenated_size = 19

pub data Places {
  characters: List<Char>,
  // There are 14, and two hyphens that may be wrong characters, as in "16X1 3--7 7MG2 3XRH".
  may_hide_two_slips: Bool,
  punctuated: Punctuated?,
  // The text with its signs, apart from three hyphens that join its groups, if that comes to 16.
  as_it_stands: List<Char>?,
}

// A code that comes to 16 characters if its punctuation is counted, and the place of the first.
pub data Punctuated { characters: List<Char>, at: Place } where characters.size == word_size

// Returns the characters that take up a place.
//
// A hyphen is a separator unless the code is one character short without it. Then it's taken for a
// slip, if it's the only hyphen or the only one besides those that join the four groups.
pub fn remove(typed: [Char]) -> Places {
  claim result.characters == places_among(typed)
  claim result.may_hide_two_slips == may_be_two_slips(typed)
  claim (result.punctuated is not none) == is_padded(typed)
  claim if result.punctuated is some(whole) {
    whole.characters == punctuated_places(typed)
      and typed_text.is_first_punctuation(whole.characters, whole.at)
  }

  // A very long text is read just once, and all but `others` keep only enough to show that it's too
  // long. `written` has all but the spaces.
  var others = room_for_code(), written = room_for_code()
  var with_hyphens = room_for_code(), with_punctuation = room_for_code()
  for at, char in typed {
    invariant others == without_separators(typed[..at])
    invariant written.size == min(without_spaces(typed[..at]).size, hyphenated_size + 1)
    invariant if written.size <= hyphenated_size { written == without_spaces(typed[..at]) }
    invariant with_hyphens.size == min(keeping_hyphens(typed[..at]).size, hyphenated_size + 1)
    invariant with_hyphens.size > hyphenated_size or with_hyphens == keeping_hyphens(typed[..at])
    invariant with_punctuation.size == min(keeping_punctuation(typed[..at]).size, word_size + 1)
    invariant with_punctuation.size > word_size
      or with_punctuation == keeping_punctuation(typed[..at])

    if char.is_space() { continue }

    if char != '-' and not is_punctuation(char) { others.push(char) }
    if written.size <= hyphenated_size { written.push(char) }
    if with_hyphens.size <= hyphenated_size and not is_punctuation(char) { with_hyphens.push(char) }
    if with_punctuation.size <= word_size and char != '-' { with_punctuation.push(char) }
  }

  with_slips = join_groups(with_hyphens)
  slips = if with_slips.size == word_size { word_size - others.size } else { 0 }
  counted = if with_punctuation.size == word_size { with_punctuation } else { join_groups(written) }
  standing = join_groups(written)
  Places {
    as_it_stands: if standing.size == word_size { standing } else { none },
    characters: if slips == 1 { with_slips } else { others },
    may_hide_two_slips: slips == 2,
    punctuated: as_punctuated(counted),
  }
}

fn room_for_code() -> List<Char> {
  var characters = List<Char>()
  characters.reserve(hyphenated_size + 1)
  characters
}

// The last two are the en dash and the em dash.
fn is_punctuation(char: Char) -> Bool { char is ',' | '.' | '/' | '\u{2013}' | '\u{2014}' }

fn as_punctuated(take characters: List<Char>) -> Punctuated? {
  if characters.size != word_size { return none }

  at = try characters.find_where(is_punctuation)
  Punctuated { characters, at }
}

// Takes the three hyphens out of "16X1-30J7-7MG2-3XRH", and leaves any other layout as it is.
fn join_groups(written: [Char]) -> List<Char> {
  if written.size != hyphenated_size or [4, 9, 14].any(at => written[at] != '-') { return written }

  written[..4] + written[5..9] + written[10..14] + written[15..]
}
