import ./details { Payload }
import ./helpers { tokenize }

type Start = Int where 0 <= it <= 16
type Extras = List<Token> where 1 <= it.size <= 4

// Where the run is taken to be, if just the code 16X130J77MG23XRH fits.
fn start_of_run(typed: Str) -> Size? {
  :one_fits(fit) = search(tokenize(typed)) else return none
  expect fit.word.map(symbol => Token.symbol(symbol)) == tokenize("16X130J77MG23XRH")
  fit.start
}

test start_of_run {
  "130J77MG23XRH"         => some(0)
  "16X130J77MG23"         => some(13)
  "####16X130J77MG23XRH"  => some(0)
  "16X130J77MG23XRH####"  => some(16)
  "16X130J77MG2"          => none
  "16X130J77MG23XRH#####" => none
}

test "the run is put where it needs the fewest repairs, and then at the earliest" {
  expect start_of_run("16X130J7MG23XRH") == some(7)
  expect start_of_run("16X130J777MG23XRH") == some(7)
  expect start_of_run("16X130J77MG23XRH?") == some(16)
}

test "question marks and characters left out may come to three" {
  expect start_of_run(each("16X13J77M?23X?H", "16X1377MG23X?H", "?6X13#0J77M?23X?H")) == some(5)
  expect start_of_run(each("1?X13J77M?23X?H", "16X1377M?23X?H", "16X137MG23X?H")) is none
  expect start_of_run("??X13#0J77M?23X?H") is none
}

test "extra question marks count toward the limit of three" {
  expect start_of_run("16X130J77MG23XRH???#") == some(16)
  expect start_of_run(each("16X130J77MG23XRH????", "?6X130J77MG23XRH???")) is none
}

test "four unknown places aren't searched, even where two codes would fit" {
  expect search(tokenize("Y?EQXEJ?C1?MVCT")) == :nothing_fits
}

test "two codes that fit aren't chosen between" {
  expect search(tokenize("0D3260J785A9E")) == :several_fit
}

test "a code that's never issued doesn't fit" {
  expect search(tokenize(each("16X130J7007KCEF", "16X130J7007KCEFN#"))) == :nothing_fits
}

fn expect_no_other_code(typed: [Token], word: Word) {
  outcome = search(typed)
  expect outcome is :several_fit or outcome is :one_fits(fit) and fit.word == word
}

test "a run that's left out never leads to another code" (payload: Payload) {
  if details.unpack(payload) is none { return }

  word = reed_solomon.add_checks(payload)
  right = word.map(symbol => Token.symbol(symbol))
  for length in 1..=3 {
    for start in 0..=16 - length {
      expect_no_other_code(right[..start] + right[start + length..], word)
    }
  }
}

test "a run that's added never leads to another code" (
  payload: Payload,
  start: Start,
  extras: Extras,
) {
  if details.unpack(payload) is none { return }

  word = reed_solomon.add_checks(payload)
  right = word.map(symbol => Token.symbol(symbol))
  typed = right[..start] + extras + right[start..]
  if extras.count(token => token is :unreadable) == 4 {
    expect search(typed) == :nothing_fits
  } else {
    expect_no_other_code(typed, word)
  }
}
