// A sign, which is a hyphen or punctuation, may have been typed in place of a character. This tells
// when it could have been, in a text with fewer than 16 other characters.
import ./alphabet { Mark }
import ./details
import ./reed_solomon { Place, Word, passes_checks, payload_of, word_size }
import ./repair

// Whether `word` is a computer's code, and the marks are that with at most two wrong characters.
pub spec fn is_near(marks: [Mark], word: Word) -> Bool {
  passes_checks(word)
    and details.unpack(payload_of(word)) is not none
    and repair.wrong_count(marks, word) <= 2
}

// Step A in README.md. Whether 16 marks, with the signs among them as strays, are read as they are.
pub fn are_wrong_characters(marks: [Mark]) -> Bool {
  require marks.size == word_size
  claim result
    == (marks.has(:stray)
      and repair.unreadable_count(marks) <= 3
      and any word: Word { is_near(marks, word) })

  sign = marks.find(:stray) else return false
  marks.count(mark => mark is :unreadable) < repair.max_repairs and is_near_a_code(marks, sign)
}

// The sign is one wrong character, so each place is suspected in turn of being the other.
fn is_near_a_code(marks: [Mark], sign: Place) -> Bool {
  require marks.size == word_size, marks[sign] is :stray
  require marks.count(mark => mark is :unreadable) < repair.max_repairs
  claim result == any word: Word { is_near(marks, word) }

  for suspect in 0..word_size {
    if code_apart_from(marks, sign, suspect) is not none { return true }
  }

  false
}

// Returns the computer's code that the marks show if these two places are corrected.
fn code_apart_from(marks: [Mark], first: Place, second: Place) -> Word? {
  require marks.size == word_size, marks.count(mark => mark is :unreadable) < repair.max_repairs

  word = try repair.correct_two(marks, first, second)
  if details.unpack(payload_of(word)) is none { none } else { word }
}
