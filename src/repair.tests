import ./details { Payload }
import ./reed_solomon { add_checks }

// How far a wrong symbol is from the right one. 29 stands for a stray character.
type Slip = Int where 1 <= it <= 29
type Lost = List<Place> where it.size <= 6

// Returns a word's tokens, with the `wrong` places changed and then the `lost` ones unreadable.
fn damaged(word: Word, wrong: [(Place, Slip)], lost: [Place] = []) -> List<Token> {
  var tokens = word.map(symbol => Token.symbol(symbol))
  for (place, slip) in wrong {
    tokens[place] = if slip == 29 { :stray } else { :symbol((word[place] + slip) % 29) }
  }

  for place in lost { tokens[place] = :unreadable }
  tokens
}

const sample = add_checks([1, 6, 27, 1, 3, 0, 17, 7, 7, 19])

test "every single wrong character is corrected" {
  for place in 0..16 {
    for slip in 1..=29 {
      expect find_codeword(damaged(sample, [(place, slip)])) == some(sample)
    }
  }
}

test "two wrong characters are refused in every pair of places" (first: Slip, second: Slip) {
  for a in 0..16 {
    for b in 0..a {
      expect find_codeword(damaged(sample, [(a, first), (b, second)])) is none
    }
  }
}

test "four unreadable places are filled in, and five aren't" {
  expect find_codeword(damaged(sample, [], [4, 5, 6, 7])) == some(sample)
  expect find_codeword(damaged(sample, [], [4, 5, 6, 7, 8])) is none
}

test "a wrong character is corrected beside three unreadable places, but not four" {
  expect find_codeword(damaged(sample, [(9, 5)], [0, 7, 15])) == some(sample)
  expect find_codeword(damaged(sample, [(9, 5)], [0, 7, 14, 15])) is none
}

test "any mix of damage is repaired or refused, and never misread" (
  payload: Payload,
  wrong: [(Place, Slip); 2],
  lost: Lost,
) {
  word = add_checks(payload)
  slips = wrong[..each(0..=2)]
  wrong_count = Set.of(slips.map(slip => slip.0)).count(place => not lost.has(place))
  is_repairable = wrong_count <= 1 and Set.of(lost).size + wrong_count <= 4
  expect find_codeword(damaged(word, slips, lost)) == if is_repairable { some(word) } else { none }
}

test "filling in alone never corrects a wrong character" (
  payload: Payload,
  wrong: (Place, Slip),
  lost: [Place; 4],
) {
  word = add_checks(payload)
  unreadable = lost[..each(0..=4)]
  expect fill_in_unreadable(damaged(word, [], unreadable)) == some(word)
  if not unreadable.has(wrong.0) {
    expect fill_in_unreadable(damaged(word, [wrong], unreadable)) is none
  }
}

test "a stray isn't filled in, even where a 0 belongs" {
  expect fill_in_unreadable(damaged(sample, [(5, 29)])) is none
}
