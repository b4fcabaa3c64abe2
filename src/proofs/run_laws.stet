// The steps between the laws about runs, which speak of characters, and the claims in runs.stet.
part of equipcode

proof fn run_matches_symbols(typed: [u8], code: Code, word: Word, start: Int) {
  require places_in(typed).size != word_size, shows(code, word)
  claim has_run_at(places_in(typed), code.text, start)
    == runs.matches_at(marks_in(typed), word, start)
}

proof fn own_code_fits(typed: [u8], marks: [Mark], computer: Details) {
  require marks == marks_in(typed)
  require details.fits(computer), has_one_run(places_in(typed), encode(computer).text)

  spec word = reed_solomon.add_checks(details.pack(computer))
  claim any fit: runs.Fit {
    fit.word == word and fit.details == computer and runs.is_fit(marks, fit)
  }

  prove every start in 0..=word_size {
    if has_run_at(places_in(typed), encode(computer).text, start) {
      runs.is_fit(marks, runs.Fit { word, details: computer, start })
    }
  } by {
    run_matches_symbols(typed, encode(computer), word, start)
  }
}

proof fn fit_is_a_run(typed: [u8], fit: runs.Fit) {
  require places_in(typed).size != word_size, runs.is_fit(marks_in(typed), fit)
  claim details.fits(fit.details) and reed_solomon.add_checks(details.pack(fit.details)) == fit.word
  claim encode(fit.details) == print(fit.word)
  claim has_one_run(places_in(typed), encode(fit.details).text)

  details.pack_undoes_unpack(reed_solomon.payload_of(fit.word))
  reed_solomon.payload_decides_checks(fit.word)
  run_matches_symbols(typed, print(fit.word), fit.word, fit.start)
}
