// A sign, such as a hyphen or a full stop, may have been typed in place of a character. This tells
// when it could have been, in a text with fewer than 16 other characters.
part proofs/signs

import ./alphabet { Token }
import ./details
import ./reed_solomon { Place, Word, passes_checks, payload_of, word_size }
import ./repair

// Three signs would be three wrong characters, so step B never keeps more than this.
pub const max_kept = 2

// A sign in place of a character takes one of the four repairs, which leaves three for question
// marks. Step A tests for that. Step B needn't, as a run is never repaired beside more than three.
const max_question_marks = repair.max_repairs - 1

// How many signs were typed before the first of the other characters, before the second, and so on.
// Each count stops at `max_kept`.
pub type Counts = [Size; word_size]

// Whether `word` is a computer's code, and the tokens are that with at most two wrong characters.
pub spec fn is_near(tokens: [Token], word: Word) -> Bool {
  passes_checks(word)
    and details.unpack(payload_of(word)) is not none
    and repair.wrong_count(tokens, word) <= 2
}

// The places of the signs that are kept, which are the same if there's one, and the code they give.
pub spec data Doubt { first: Place, second: Place, word: Word }

pub spec fn is_doubt(tokens: [Token], counts: Counts, word: Word, doubt: Doubt) -> Bool {
  is_doubt_of_one(tokens, counts, word, doubt) or is_doubt_of_two(tokens, counts, doubt)
}

spec fn is_doubt_of_one(short: [Token], counts: Counts, word: Word, doubt: Doubt) -> Bool {
  short.size == 15
    and doubt.first == doubt.second
    and counts[doubt.first] > 0
    and is_near(with_stray(short, doubt.first), doubt.word)
    and doubt.word != word
}

spec fn is_doubt_of_two(short: [Token], counts: Counts, doubt: Doubt) -> Bool {
  short.size == 14
    and doubt.first < doubt.second
    and can_fill(counts, doubt.first, doubt.second)
    and is_near(with_stray(with_stray(short, doubt.first), doubt.second), doubt.word)
}

// Whether a text is read as it stands, as README.md's step A says. Its signs are among these 16
// tokens, as strays.
pub fn step_a_applies(tokens: [Token]) -> Bool {
  require tokens.size == word_size
  claim result
    == (tokens.has(:stray)
      and repair.unreadable_count(tokens) <= 3
      and any word: Word { is_near(tokens, word) })

  sign = tokens.find(:stray) else return false
  has_room_for_sign(tokens) and is_near_a_code(tokens, sign, none)
}

// Step B in README.md. Whether keeping some of the signs gives a reason not to repair the tokens to
// `word`.
pub fn cast_doubt(tokens: [Token], counts: Counts, word: Word) -> Bool {
  proved require has_room_for_sign(tokens)
  claim result == any doubt: Doubt { is_doubt(tokens, counts, word, doubt) }

  match word_size - tokens.size {
    1 => one_gives_another_code(tokens, counts, word)
    2 => two_give_a_code(tokens, counts)
    else => false
  }
}

// Without `inline`, reading a code takes about 30 more instructions.
inline fn has_room_for_sign(tokens: [Token]) -> Bool {
  tokens.count(token => token is :unreadable) <= max_question_marks
}

fn one_gives_another_code(short: [Token], counts: Counts, word: Word) -> Bool {
  require short.size == word_size - 1, has_room_for_sign(short)
  claim result == any doubt: Doubt { is_doubt_of_one(short, counts, word, doubt) }

  for sign in 0..word_size {
    if counts[sign] > 0 and is_near_a_code(with_stray(short, sign), sign, word) {
      prove any other: Word {
        is_doubt_of_one(short, counts, word, Doubt { first: sign, second: sign, word: other })
      }

      return true
    }
  }

  false
}

fn two_give_a_code(short: [Token], counts: Counts) -> Bool {
  require short.size == word_size - 2, has_room_for_sign(short)
  claim result == any doubt: Doubt { is_doubt_of_two(short, counts, doubt) }

  for second in 1..word_size {
    invariant every doubt: Doubt {
      doubt.second >= second or not is_doubt_of_two(short, counts, doubt)
    }

    for first in 0..second {
      invariant every doubt: Doubt {
        if doubt.second == second and doubt.first < first {
          not is_doubt_of_two(short, counts, doubt)
        }
      }

      if not can_fill(counts, first, second) { continue }

      whole = with_stray(with_stray(short, first), second)
      proof two_strays_are_all_that_is_wrong(whole, first, second)
      word = issued_code_apart_from(whole, first, second) else continue
      prove is_doubt_of_two(short, counts, Doubt { first, second, word })
      return true
    }
  }

  false
}

// Whether two signs can take these places. The first moves the second along by one, so they're side
// by side only if both were typed between the same two characters.
fn can_fill(counts: Counts, first: Place, second: Place) -> Bool {
  require first < second

  if second == first + 1 { counts[first] > 1 } else { counts[first] > 0 and counts[second - 1] > 0 }
}

pub fn with_stray(tokens: [Token], at: Size) -> List<Token> {
  require at <= tokens.size < word_size
  claim result.size == tokens.size + 1 and result[at] is :stray
  claim repair.unreadable_count(result) == repair.unreadable_count(tokens)

  tokens[..at] + [Token.stray] + tokens[at..]
}

// The sign is one wrong character, so each place is suspected in turn of being the other.
fn is_near_a_code(tokens: [Token], sign: Place, other_than: Word?) -> Bool {
  require tokens.size == word_size, tokens[sign] is :stray, has_room_for_sign(tokens)
  claim result == any word: Word { is_near(tokens, word) and some(word) != other_than }

  for suspect in 0..word_size {
    invariant every meant: Word {
      if is_near(tokens, meant) and some(meant) != other_than {
        every tried in 0..suspect { not repair.is_wrong_only_at(tokens, meant, sign, tried) }
      }
    }

    word = issued_code_apart_from(tokens, sign, suspect) else continue
    if some(word) != other_than { return true }
  }

  prove every meant: Word {
    if is_near(tokens, meant) { some(meant) == other_than }
  } by {
    some_suspect_is_guilty(tokens, meant, sign)
  }

  false
}

// Returns the computer's code that the tokens show with at most these two places wrong.
fn issued_code_apart_from(tokens: [Token], first: Place, second: Place) -> Word? {
  require tokens.size == word_size, has_room_for_sign(tokens)
  claim if result is some(found) { is_near(tokens, found) }
  claim every meant: Word {
    if is_near(tokens, meant) and repair.is_wrong_only_at(tokens, meant, first, second) {
      result == some(meant)
    }
  }

  word = try repair.codeword_apart_from(tokens, first, second)
  if details.unpack(payload_of(word)) is none { none } else { word }
}
