// Punctuation is ignored, but it may have been typed in place of a character. This keeps rules 2
// and 3 in NOTES.md for a code that comes to 16 characters only if its punctuation is counted.
import ./alphabet { Mark }
import ./details
import ./reed_solomon { Place, Word, passes_checks, payload_of, word_size }
import ./repair
import ./runs { Fit, Search }

// The 16 marks with the punctuation among them as strays, and the place of the first.
pub data Counted { marks: List<Mark>, at: Place } where marks.size == word_size

// Whether `word` is a computer's code, and the marks are that with two wrong characters.
spec fn is_two_off(marks: [Mark], word: Word) -> Bool {
  passes_checks(word) and is_issued(word) and repair.wrong_count(marks, word) == 2
}

pub spec fn has_two_wrong(marks: [Mark]) -> Bool {
  any word: Word { is_two_off(marks, word) }
}

// Whether the punctuation is one of two wrong characters, beside at most three question marks.
spec fn is_one_of_two_slips(counted: Counted) -> Bool {
  counted.marks[counted.at] is :stray
    and repair.unreadable_count(counted.marks) <= 3
    and has_two_wrong(counted.marks)
}

spec fn is_only_fit_at(short: [Mark], fit: Fit, at: Place) -> Bool {
  short.size == 15
    and repair.unreadable_count(short) <= 3
    and fit.start == at
    and runs.is_fit(short, fit)
    and every other: Fit { other.word == fit.word or not runs.is_fit(short, other) }
}

// Searches a code that's short without its punctuation for the run that was left out.
pub fn search(short: [Mark], counted: Counted) -> Search {
  require short.size != word_size
  claim result == runs.search(short)
    or result is :nothing_fits and has_two_wrong(counted.marks)
    or result is :one_fits(fit) and is_only_fit_at(short, fit, counted.at)
  claim if result is :one_fits(fit) and is_one_of_two_slips(counted) {
    is_only_fit_at(short, fit, counted.at)
  }

  if only_fit_at(short, counted.at) is some(fit) { return :one_fits(fit) }

  found = runs.search(short)
  if found is :one_fits(_) and may_have_two_wrong(counted) { :nothing_fits } else { found }
}

// Returns the 16 marks to read, where either a hyphen or the punctuation could fill the one place
// that's missing. It's none if a repair could give another computer's details.
pub fn choose(with_hyphen: [Mark], counted: Counted) -> List<Mark>? {
  require with_hyphen.size == word_size
  claim result is none or result == some(with_hyphen) or result == some(counted.marks)
  claim result == some(with_hyphen)
    or repair.unreadable_count(counted.marks) <= 3 and has_two_wrong(counted.marks)
    or find_issued(counted.marks) is not none

  if may_have_two_wrong(counted) { return none }

  word = find_issued(counted.marks) else return with_hyphen
  if find_issued(with_hyphen) is some(other) and other != word { return none }

  counted.marks
}

// The punctuation shows where the character belongs, so it's put back there even beside three
// question marks. But if another code fits, the punctuation may be no slip at all.
fn only_fit_at(short: [Mark], at: Place) -> Fit? {
  if short.size != word_size - 1 or runs.count_unknown(short) > repair.max_repairs { return none }

  fit = try runs.fit_at(short, at)
  if runs.try_every_start(short) is :one_fits(_) { fit } else { none }
}

// Beside four question marks this doesn't look, since such a code is refused anyway.
fn may_have_two_wrong(counted: Counted) -> Bool {
  claim if result { has_two_wrong(counted.marks) }
  claim if is_one_of_two_slips(counted) { result }

  if counted.marks.count(mark => mark is :unreadable) >= repair.max_repairs { return false }

  for suspect in 0..word_size {
    invariant every meant: Word {
      if is_two_off(counted.marks, meant) {
        every tried in 0..suspect {
          not repair.is_wrong_only_at(counted.marks, meant, counted.at, tried)
        }
      }
    }

    word = repair.correct_two(counted.marks, counted.at, suspect) else continue
    if is_issued(word) and find_issued(counted.marks) is none { return true }
  }

  prove every meant: Word {
    if counted.marks[counted.at] is :stray { not is_two_off(counted.marks, meant) }
  } by {
    if is_two_off(counted.marks, meant) and counted.marks[counted.at] is :stray {
      spec second = repair.other_culprit(counted.marks, meant, counted.at)
      prove repair.is_wrong_only_at(counted.marks, meant, counted.at, second)
    }
  }

  false
}

fn find_issued(marks: [Mark]) -> Word? {
  require marks.size == word_size

  word = try repair.find_codeword(marks)
  if is_issued(word) { word } else { none }
}

fn is_issued(word: Word) -> Bool { details.unpack(payload_of(word)) is not none }
