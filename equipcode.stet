// Turns a donated computer's details into a short code for copying by hand, and reads such a code
// back, repairing a slip or a run of characters that was left out or added.

part proved, src/proofs/doubt_laws, src/proofs/laws, src/proofs/run_laws, src/proofs/sign_laws
part src/proofs/stickers

// Rule 6 in NOTES.md. A panic would abort the C program.
must not panic

import ./src/alphabet { Token }
import ./src/details { BadDetail, Details }
import ./src/reed_solomon { Place, Word, word_size }
import ./src/repair
import ./src/runs
import ./src/separators
import ./src/signs
import ./src/sticker_format { character_at, is_sticker_for }
import ./src/typed_text {
  are_alike, as_it_stands, can_be_read_as, characters_in, has_one_run, has_run_at, is_as_printed,
  is_hyphenated, is_sign, is_within_run_limits, question_marks, signs_in_gap, without_joins,
  without_separators, without_signs, without_spaces, wrong_characters,
}

const group_size = 4

// The size of a code with its three spaces and its closing zero byte.
export const code_size = word_size + word_size / group_size

// A code as it's printed, such as "16X1 30J7 7MG2 3XRH". Its text is a C string.
pub data Code { text: [u8; code_size] }

// Which character of the sticker, from 1 to 16, or which of those typed, from 1 to 20, if it's
// extra. Spaces and signs, such as hyphens, between characters aren't counted.
pub type Position = Int where 1 <= it <= runs.max_size

// Why a character was repaired. C knows these by their numbers, so a new one goes at the end.
pub type Damage = unreadable | wrong | left_out | extra

// One repair, and the character that belongs there. That's a zero byte for an extra one.
pub data Repair { position: Position, damage: Damage, character: u8 }

// What a damaged code stands for, with the code as it should read and its repairs from left to
// right. Have someone confirm the repairs before the details are used.
pub data Repaired { details: Details, code: Code, repairs: List<Repair> }

// The two cases are kept apart so that a caller can't use repaired details without noticing.
pub type Reading = exact(Details) | repaired(Repaired)

// C knows these by their numbers too.
pub type Refusal =
  // It has this many characters in place of 16, counting question marks, and can't be repaired.
  | wrong_length(Size)
  // It has more than four question marks.
  | too_many_unreadable
  // It has two or more wrong characters, or one beside four question marks.
  | too_many_mistakes
  // Its check characters are right, or would be after a repair, but no computer is given this code.
  | never_issued
  // It's short or long, and more than one code fits.
  | several_fit

// Returns the code for a computer's sticker, or fails with the first detail that doesn't fit.
export fn encode(computer: Details) -> Code fails BadDetail {
  claim succeeds == details.fits(computer)
  claim if fails named { details.first_misfit(computer) == some(named) }
  claim never panics
  claim terminates

  print(reed_solomon.add_checks(details.pack(computer)))
}

// Reads a code that someone typed, with a question mark for each place that they couldn't read.
// It takes bytes, which are read as UTF-8, so that invalid text can't abort the C program.
export fn decode(typed: [u8]) -> Reading fails Refusal {
  claim never panics
  claim terminates

  text = separators.scan(characters_of(typed))
  if text.others.size > runs.max_size { fail :wrong_length(text.others.size) }

  tokens = tokens_to_read(text)
  if tokens.size == word_size { return read_tokens(tokens) }

  :repaired(repair_run(tokens, text.sign_counts))
}

fn characters_of(typed: [u8]) -> List<Char> {
  claim result == characters_in(typed)

  // Valid text needn't be copied first.
  if typed.utf8() is some(text) { text.char_list() } else { typed.utf8_lossy().char_list() }
}

fn tokens_of(places: [Char]) -> List<Token> {
  claim are_tokens_of(result, places) and repair.unreadable_count(result) == question_marks(places)

  places.map(char => alphabet.token_of(char))
}

// The text as it stands if README.md's step A applies, and otherwise without its signs.
fn tokens_to_read(text: separators.ScannedText) -> List<Token> {
  if text.others.size < word_size and text.as_it_stands is some(characters) {
    with_signs = tokens_of(characters)
    if signs.step_a_applies(with_signs) { return with_signs }
  }

  tokens_of(text.others)
}

fn read_tokens(tokens: [Token]) -> Reading fails Refusal {
  require tokens.size == word_size
  claim (fails :too_many_unreadable) == (repair.unreadable_count(tokens) > 4)
  claim if succeeds and result is :exact(_) {
    repair.find_codeword(tokens) is some(found) and repair.has_none_wrong(tokens, found)
  }

  if tokens.count(token => token is :unreadable) > repair.max_repairs { fail :too_many_unreadable }

  word = repair.find_codeword(tokens) else fail :too_many_mistakes
  computer = details.unpack(reed_solomon.payload_of(word)) else fail :never_issued
  repairs = list_repairs(tokens, word)
  if repairs.is_empty() { return :exact(computer) }

  :repaired(Repaired { details: computer, code: print(word), repairs })
}

fn list_repairs(tokens: [Token], word: Word) -> List<Repair> {
  require tokens.size == word_size
  claim lists_damage(result, tokens, word)

  var repairs = List<Repair>()
  for place in 0..word_size {
    if tokens[place] == :symbol(word[place]) { continue }

    damage: Damage = if tokens[place] is :unreadable { :unreadable } else { :wrong }
    repairs.push(Repair { position: place + 1, damage, character: alphabet.printed(word[place]) })
  }

  repairs
}

fn repair_run(tokens: [Token], sign_counts: signs.Counts) -> Repaired fails Refusal {
  require tokens.size != word_size
  claim if fails refusal {
    refusal == :wrong_length(tokens.size) or refusal == :several_fit
  }

  claim if fails :several_fit { runs.search(tokens) == :several_fit }

  match runs.search(tokens) {
    :nothing_fits => fail :wrong_length(tokens.size)
    :several_fit => fail :several_fit
    :one_fits(fit) => {
      if signs.cast_doubt(tokens, sign_counts, fit.word) { fail :wrong_length(tokens.size) }

      repairs = list_run_repairs(tokens, fit.word, fit.start)
      Repaired { details: fit.details, code: print(fit.word), repairs }
    }
  }
}

fn list_run_repairs(tokens: [Token], word: Word, start: Size) -> List<Repair> {
  require tokens.size <= runs.max_size, start <= min(tokens.size, word_size)
  claim result == run_repairs_before(tokens, word, start, max(tokens.size, word_size))

  var repairs = List<Repair>()
  for at in 0..max(tokens.size, word_size) {
    if run_repair_at(tokens, word, start, at) is some(needed) { repairs.push(needed) }
  }

  repairs
}

// `at` counts along the sticker if the code is short, and along what was typed if it's long.
fn run_repair_at(tokens: [Token], word: Word, start: Size, at: Size) -> Repair? {
  require tokens.size <= runs.max_size, start <= min(tokens.size, word_size)
  require at < max(tokens.size, word_size)

  extra = max(tokens.size - word_size, 0)
  missing = max(word_size - tokens.size, 0)
  if start <= at < start + extra {
    return Repair { position: at + 1, damage: :extra, character: 0 }
  }

  (place, typed_at) = if at < start { (at, at) } else { (at - extra, at - missing) }
  is_left_out = start <= at < start + missing
  if not is_left_out and tokens[typed_at] is not :unreadable { return none }

  damage: Damage = if is_left_out { :left_out } else { :unreadable }
  Repair { position: place + 1, damage, character: alphabet.printed(word[place]) }
}

fn print(word: Word) -> Code {
  claim shows(result, word)

  var text: [u8; code_size] = [' '; code_size]
  for place in 0..word_size {
    text[place + place / group_size] = alphabet.printed(word[place])
  }

  text[code_size - 1] = 0
  Code { text }
}
