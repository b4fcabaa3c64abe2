// Why trying each suspect finds every code that's near.
part of signs

proof fn some_suspect_is_guilty(tokens: [Token], word: Word, sign: Place) {
  require tokens.size == word_size, tokens[sign] is :stray
  claim if is_near(tokens, word) {
    any suspect in 0..word_size { repair.is_wrong_only_at(tokens, word, sign, suspect) }
  }

  if is_near(tokens, word) {
    prove repair.is_wrong_only_at(tokens, word, sign, repair.other_culprit(tokens, word, sign))
  }
}

pub proof fn two_strays_are_all_that_is_wrong(tokens: [Token], first: Place, second: Place) {
  require tokens.size == word_size, first != second
  require tokens[first] is :stray, tokens[second] is :stray
  claim every word: Word {
    if is_near(tokens, word) { repair.is_wrong_only_at(tokens, word, first, second) }
  } by {
    prove repair.is_wrong_only_at(tokens, word, first, repair.other_culprit(tokens, word, first))
  }
}
