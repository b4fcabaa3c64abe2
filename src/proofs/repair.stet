// Why trying each suspect finds the codeword that was meant, and no other.
part of repair

// The one wrong place, or the first place if none is wrong.
spec fn culprit(tokens: [Token], word: Word) -> Place {
  claim if wrong_count(tokens, word) <= 1 {
    every place in 0..word_size { place == result or not is_wrong(tokens, word, place) }
  }

  range_list(0, word_size).find_where(place => is_wrong(tokens, word, place)) else 0
}

// The second of two wrong places, or the first place if no other is wrong.
pub spec fn other_culprit(tokens: [Token], word: Word, first: Place) -> Place {
  claim if wrong_count(tokens, word) <= 2 and is_wrong(tokens, word, first) {
    is_wrong_only_at(tokens, word, first, result)
  }

  range_list(0, word_size).find_where(at => at != first and is_wrong(tokens, word, at)) else 0
}

// The places before `end` in which two words differ.
spec fn differences(a: Word, b: Word, end: Int) -> [Place] {
  claim every place in 0..word_size {
    if place < end <= word_size and a[place] != b[place] { result.has(place) }
  }

  if not 0 < end <= word_size { return [] }
  if a[end - 1] == b[end - 1] {
    differences(a, b, end - 1)
  } else {
    differences(a, b, end - 1) + [end - 1]
  }
}

// Where two words differ, the token is unreadable or is wrong for one of them.
proof fn differences_are_damage(tokens: [Token], a: Word, b: Word, end: Int) {
  require tokens.size == word_size, 0 <= end <= word_size
  claim differences(a, b, end).size
    <= unreadable_count(tokens[..end])
      + range_list(0, end).count(place => is_wrong(tokens, a, place))
      + range_list(0, end).count(place => is_wrong(tokens, b, place))

  if end > 0 { differences_are_damage(tokens, a, b, end - 1) }
}

proof fn no_other_is_near(tokens: [Token], found: Word, meant: Word) {
  require tokens.size == word_size, passes_checks(found), passes_checks(meant)
  require is_repairable(tokens, found), wrong_count(tokens, meant) <= 2
  claim found == meant

  differences_are_damage(tokens, found, meant, word_size)
  reed_solomon.close_codewords_are_equal(found, meant, differences(found, meant, word_size))
}
