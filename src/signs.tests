// Unless a test says otherwise, the code is 16X130J77MG23XRH.
fn marks(typed: Str) -> List<Mark> { typed.char_list().map(char => alphabet.mark_of(char)) }

test "signs are wrong characters within two of a computer's code" {
  typed = each("16X130J7.MG23XRH", "-6X130J77MG23XR-", "16X130J7.MG23XRA", "???130J7.MG23XRA")
  expect are_wrong_characters(marks(typed))
}

test "they aren't further from one, beside four question marks, or in a code that's never issued" {
  typed = each("16X1...77MG23XRH", "16X13J77MG23XRH.", "????30J7.MG23XRH", "16X130J7007KCEF.")
  expect not are_wrong_characters(marks(typed))
}
