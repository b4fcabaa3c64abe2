// The steps between the laws about runs, which speak of characters, and the claims in runs.stet.
part of equipcode

proof fn run_matches_symbols(typed: [u8], code: Code, word: Word, start: Int) {
  require places_in(typed).size != word_size, shows(code, word)
  claim has_run_at(places_in(typed), code.text, start)
    == runs.matches_at(tokens_in(typed), word, start)
}

proof fn own_code_fits(typed: [u8], tokens: [Token], computer: Details) {
  require tokens == tokens_in(typed)
  require details.fits(computer), has_one_run(places_in(typed), encode(computer).text)

  spec word = codeword_of(computer)
  claim any fit: runs.Fit {
    fit.word == word and fit.details == computer and runs.is_fit(tokens, fit)
  }

  prove every start in 0..=word_size {
    if has_run_at(places_in(typed), encode(computer).text, start) {
      runs.is_fit(tokens, runs.Fit { word, details: computer, start })
    }
  } by {
    run_matches_symbols(typed, encode(computer), word, start)
  }
}

proof fn fit_is_a_run(typed: [u8], fit: runs.Fit) {
  require places_in(typed).size != word_size, runs.is_fit(tokens_in(typed), fit)
  claim details.fits(fit.details) and codeword_of(fit.details) == fit.word
  claim encode(fit.details) == print(fit.word)
  claim has_one_run(places_in(typed), encode(fit.details).text)

  word_is_its_computers(fit.word, fit.details)
  run_matches_symbols(typed, print(fit.word), fit.word, fit.start)
}

spec fn run_repairs_before(tokens: [Token], word: Word, start: Size, end: Int) -> [Repair] {
  if tokens.size > runs.max_size or start > min(tokens.size, word_size) { return [] }
  if not 0 < end <= max(tokens.size, word_size) { return [] }

  earlier = run_repairs_before(tokens, word, start, end - 1)
  if run_repair_at(tokens, word, start, end - 1) is some(last) { earlier + [last] } else { earlier }
}

// After the repairs before `end`, the text begins as the sticker does, and ends as it was typed.
proof fn repairs_mend_so_far(places: [Char], tokens: [Token], word: Word, start: Size, end: Int) {
  require are_tokens_of(tokens, places), tokens.size <= runs.max_size
  require runs.matches_at(tokens, word, start), 0 <= end <= max(tokens.size, word_size)

  spec repairs = run_repairs_before(tokens, word, start, end)
  spec removed = max(min(end - start, tokens.size - word_size), 0)
  spec inserted = max(min(end - start, word_size - tokens.size), 0)
  spec done = end - removed

  claim repairs.count(listed => listed.damage is :extra) == removed
  claim with_repairs(places, repairs) is some(text)
    and text.size == places.size + inserted - removed
    and (every i in 0..done { alphabet.token_of(text[i]) == :symbol(word[i]) })
    and every i in done..text.size { text[i] == places[i + removed - inserted] }

  if end > 0 {
    repairs_mend_so_far(places, tokens, word, start, end - 1)
    if done > 0 { symbol_reads_back(word[done - 1]) }
  }
}
