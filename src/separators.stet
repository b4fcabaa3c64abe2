// Tells the characters of a code from the separators around them, which are spaces and signs.
import ./reed_solomon { word_size }
import ./signs { Counts, max_kept }
import ./typed_text { signs_in_gap, without_joins, without_separators, without_spaces }

// The size of a code whose four groups are joined by hyphens.
const hyphenated_size = 19

pub type WholeCode = List<Char> where it.size == word_size

// What `decode` needs to know of a text, to read it with its signs or without them.
pub data ScannedText {
  // The characters other than spaces and signs.
  others: List<Char>,
  // For step B: where the signs were among those.
  sign_counts: Counts,
  // For step A: the text without its spaces or three hyphens that join its groups, if that comes
  // to 16 characters.
  as_it_stands: WholeCode?,
}

pub fn scan(typed: [Char]) -> ScannedText {
  spec whole = without_joins(without_spaces(typed))

  claim result.others == without_separators(typed)
  claim every gap in 0..word_size {
    result.sign_counts[gap] == min(signs_in_gap(typed, gap), max_kept)
  }

  claim (result.as_it_stands is not none) == (whole.size == word_size)
  claim if result.as_it_stands is some(characters) { characters == whole }

  // A very long text is read just once. `written` has all but the spaces, and keeps only enough to
  // show that it's too long.
  var others = room_for_code(), written = room_for_code()
  var sign_counts: Counts = [0; word_size]
  for at, char in typed {
    invariant others == without_separators(typed[..at])
    invariant written.size == min(without_spaces(typed[..at]).size, hyphenated_size + 1)
    invariant if written.size <= hyphenated_size { written == without_spaces(typed[..at]) }
    invariant every gap in 0..word_size {
      sign_counts[gap] == min(signs_in_gap(typed[..at], gap), max_kept)
    }

    if char.is_space() { continue }

    if written.size <= hyphenated_size { written.push(char) }
    if not is_sign(char) {
      others.push(char)
    } else if others.size < word_size and sign_counts[others.size] < max_kept {
      sign_counts[others.size] += 1
    }
  }

  standing = drop_joining_hyphens(written)
  ScannedText {
    others,
    sign_counts,
    as_it_stands: if standing.size == word_size { standing } else { none },
  }
}

fn room_for_code() -> List<Char> {
  var characters = List<Char>()
  characters.reserve(hyphenated_size + 1)
  characters
}

// The last two are the en dash and the em dash.
fn is_sign(char: Char) -> Bool { char is '-' | ',' | '.' | '/' | '\u{2013}' | '\u{2014}' }

// Takes the three hyphens out of "16X1-30J7-7MG2-3XRH", and leaves any other layout as it is.
fn drop_joining_hyphens(written: [Char]) -> List<Char> {
  if written.size != hyphenated_size or [4, 9, 14].any(at => written[at] != '-') { return written }

  written[..4] + written[5..9] + written[10..14] + written[15..]
}
