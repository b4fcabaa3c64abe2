// Why trying each suspect finds every code that's near.
part of signs

proof fn some_suspect_is_guilty(marks: [Mark], word: Word, sign: Place) {
  require marks.size == word_size, marks[sign] is :stray
  claim if is_near(marks, word) {
    any suspect in 0..word_size { repair.is_wrong_only_at(marks, word, sign, suspect) }
  }

  if is_near(marks, word) {
    prove repair.is_wrong_only_at(marks, word, sign, repair.other_culprit(marks, word, sign))
  }
}

pub proof fn two_strays_are_all_that_is_wrong(marks: [Mark], first: Place, second: Place) {
  require marks.size == word_size, first != second, marks[first] is :stray, marks[second] is :stray
  claim every word: Word {
    if is_near(marks, word) { repair.is_wrong_only_at(marks, word, first, second) }
  } by {
    prove repair.is_wrong_only_at(marks, word, first, repair.other_culprit(marks, word, first))
  }
}
