// The definition of a codeword, with none of the module's arithmetic or constants.
fn meets_definition(word: Word) -> Bool {
  for power in 0..6 {
    var total = 0
    for index, symbol in word { total += symbol * ((index + 1).pow(3) % 29).pow(power) }
    if total % 29 != 0 { return false }
  }

  true
}

test "adding checks keeps the payload and makes a codeword" (payload: Payload) {
  word = add_checks(payload)
  expect word[..10] == payload
  expect meets_definition(word) and is_codeword(word)
}

test "a codeword with one symbol changed isn't one" (payload: Payload, place: Place) {
  var word = add_checks(payload)
  word[place] = (word[place] + 1) % 29
  expect not meets_definition(word) and not is_codeword(word)
}

test "any six places can be worked out from the rest" (
  payload: Payload,
  lost: [Place; 6],
  junk: Word,
) {
  word = add_checks(payload)
  var damaged = copy word
  for place in lost { damaged[place] = junk[place] }
  expect fill_in(damaged, lost) == word
}
