// Unless a test says otherwise, the code is 16X130J77MG23XRH.
import ./helpers { tokenize }

test "step A applies within two wrong characters of a computer's code" {
  typed = each("16X130J7.MG23XRH", "-6X130J77MG23XR-", "16X130J7.MG23XRA", "???130J7.MG23XRA")
  expect step_a_applies(tokenize(typed))
}

test "step A doesn't apply to three wrong characters, four question marks or a code never issued" {
  typed = each("16X1...77MG23XRH", "16X13J77MG23XRH.", "????30J7.MG23XRH", "16X130J7007KCEF.")
  expect not step_a_applies(tokenize(typed))
}

// Each of `gaps` is a sign, as the number of other characters before it.
fn is_doubted(short: Str, gaps: [Place]) -> Bool {
  require short.count("?") <= max_question_marks

  var counts: Counts = [0; 16]
  for gap in gaps { counts[gap] += 1 }
  cast_doubt(tokenize(short), counts, reed_solomon.add_checks([1, 6, 27, 1, 3, 0, 17, 7, 7, 19]))
}

test "one sign casts no doubt where it only gives the same code" {
  expect not is_doubted("16X130J77MG23XH", [each(0..16)])
}

// With a sign in its seventh place, this is two wrong characters from 6X130J177XG23PPH.
test "one sign casts doubt where it gives another computer's code" {
  expect is_doubted("6X130J77MG23??H", [6])
  expect not is_doubted("6X130J77MG23??H", [each(5, 7)])
}

test "two signs cast doubt just where both stand in place of characters" {
  (first, second) = (each(0..15), each(0..15))
  expect is_doubted("16X1377MG23XRH", [first, second]) == (first == 5 and second == 5)
  expect is_doubted("X130J77MG23XRH", [first, second]) == (first == 0 and second == 0)
  expect is_doubted("16X130J77MG23X", [first, second]) == (first == 14 and second == 14)
}

test "one sign isn't kept twice, and three aren't kept" {
  expect not is_doubted("16X1377MG23XRH", [5])
  expect not is_doubted("16X177MG23XRH", [4, 4, 4])
}
