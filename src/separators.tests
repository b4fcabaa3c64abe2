fn places(typed: Str) -> Text {
  remove(typed.char_list()).characters.map(char => "{char}").join("")
}

test "spaces and hyphens take up no place" { expect places(" 7\t-A\u{a0}Y\r\n") == "7AY" }

test "no hyphen takes up a place in a code that's complete" {
  expect places(each("16X1-30J7-7MG2-3XRH", "-16X130J7--7MG23XRH-")) == "16X130J77MG23XRH"
}

test "a hyphen fills the one place that's missing" {
  expect places(each("16X1 -0J7 7MG2 3XRH", "16X1--0J7-7MG2-3XRH")) == "16X1-0J77MG23XRH"
}

test "a hyphen that joins two of the four groups doesn't hide a missing character" {
  expect places("16X1-30J-7MG2-3XRH") == "16X130J7MG23XRH"
  expect places("16X1-30J7-7MG2-3") == "16X130J77MG23"
}

test "no hyphen is chosen from several that could fill the place" {
  expect places("16X1 3-J7-7MG2 3XRH") == "16X13J77MG23XRH"
}

fn hides_two(typed: Str) -> Bool { remove(typed.char_list()).may_hide_two_slips }

test "two hyphens beside 14 characters may be two slips, wherever they are" {
  expect hides_two(each("16X1 3--7 7MG2 3XRH", "-6X1 30J7 7MG2 3XR-", "16X1-30J7-MG23XR"))
  expect hides_two(each("16X1-3--7-7MG2-3XRH", "16X1-37---7MG2-3XRH", "-6X1 - 30J7 - 7MG2 - 3XR-"))
}

test "no other hyphens are taken for two slips" {
  expect not hides_two(each("16X1 37 7MG2 3XRH", "16X1 3-7 7MG2 3XRH", "16X1-37-7MG2-3XRH"))
  expect not hides_two(each("16X1 3---7MG2 3XRH", "16X1-3---7MG2-3XRH", "16X1-3----7MG2-3XRH"))
  expect not hides_two(each("16X1--37-7MG2--3XRH", "16X1-3-J7-7MG2-3XRH", "16X1 3--J7 7MG2 3XRH"))
}

test "a hyphen after a whole layout is still counted" {
  expect not hides_two(each("16X1 3--7 7MG2 3XRH-", "16X1-3--7-7MG2-3XRH-"))
  expect places("16X1-3-J7-7MG2-3XRH-") == "16X13J77MG23XRH"
}

test "punctuation takes up no place, and other signs do" {
  expect places(",7.A/Y–—") == "7AY"
  expect places("#:;\\\u{2012}\u{2015}\u{2212}…") == "#:;\\\u{2012}\u{2015}\u{2212}…"
}

fn punctuation_at(typed: Str) -> Place? { remove(typed.char_list()).punctuated?.at }

test "punctuation may be a slip only if the code comes to 16 with all of it" {
  typed = each("16X1 3.J7 7MG2 3XRH", "16X1-3,/7-7MG2 3XRH", "16X1-3—-7-7MG2-3XRH")
  expect punctuation_at(typed) == some(5)
  expect punctuation_at(each("16X1 30J7 7MG2 3XRH", "16X1 3.J7 7MG2 3XRH.", "16X1 3.J7")) is none
}
