import ./helpers { text_of }

fn others(typed: Str) -> Text { text_of(scan(typed.char_list()).others) }

test "spaces and hyphens are separators" { expect others(" 7\t-A\u{a0}Y\r\n") == "7AY" }

test "a hyphen is a separator wherever it stands" {
  expect others(each("16X1-30J7-7MG2-3XRH", "-16X130J7--7MG23XRH-")) == "16X130J77MG23XRH"
}

test "a hyphen that joins two of the four groups doesn't hide a missing character" {
  expect others("16X1-30J-7MG2-3XRH") == "16X130J7MG23XRH"
  expect others("16X1-30J7-7MG2-3") == "16X130J77MG23"
}

test "the signs are separators, and other punctuation isn't" {
  expect others(",7.A/Y–—") == "7AY"
  expect others("#:;\\\u{2012}\u{2015}\u{2212}…") == "#:;\\\u{2012}\u{2015}\u{2212}…"
}

fn standing(typed: Str) -> Text? { text_of(try scan(typed.char_list()).as_it_stands) }

test "a text stands with all its signs, apart from three hyphens that join its groups" {
  expect standing(each("16X1 -0J7 7MG2 3XRH", "16X1--0J7-7MG2-3XRH")) == "16X1-0J77MG23XRH"
  expect standing(each("-6X1 30J7 7MG2 3XR-", "-6X1 - 30J7 - 7MG2 - 3XR-")) == "-6X130J77MG23XR-"
  expect standing("16X1 3.J7 7MG2 3XRH") == "16X13.J77MG23XRH"
  expect standing("16X1-3—-7-7MG2-3XRH") == "16X13—-77MG23XRH"
  expect standing("16X1-37---7MG2-3XRH") == "16X137--7MG23XRH"
  expect standing("16X1-30J7-MG23XR") == "16X1-30J7-MG23XR"
}

test "a text isn't kept as it stands if that comes to more or fewer than 16" {
  expect standing(each("16X1 3.J7", "16X1 3-7 7MG2 3XRH", "16X1-37-7MG2-3XRH")) is none
  expect standing(each("16X1 3-J7-7MG2 3XRH", "16X1-3,/7-7MG2 3XRH")) is none
  expect standing(each("16X1--37-7MG2--3XRH", "16X1–3-J7–7MG2–3XRH")) is none
}

test "a sign after a whole layout is still counted" {
  expect standing(each("16X1 3.J7 7MG2 3XRH.", "16X1-3-J7-7MG2-3XRH-")) is none
}

test "up to two signs are counted before each character, including hyphens that join the groups" {
  expect scan("- 16X1-3, /7-7MG2-3XRH...".char_list()).sign_counts
    == [1, 0, 0, 0, 1, 2, 1, 0, 0, 0, 1, 0, 0, 0, 2, 0]
}
