// The rules in NOTES.md, as laws about `encode` and `decode`. Each compares what was typed with the
// printed code, character by character. A place counts from 0, and a position from 1.
//
// They count characters by src/typed_text.stet and describe a sticker by src/sticker_format.stet,
// which share no code with the library. Only the steps below a law's claims name its helpers.
//
// Signs take up places only in README.md's step A. So the laws about 16 places cover that step, and
// the laws about runs cover step B.
//
// The laws are in the order of the rules. Rule 6, that nothing crashes, has none here. It's
// `must not panic` in equipcode.stet, and the claims on `encode` and `decode`.
part of equipcode

// ---- Rule 1: a right copy gives back its details ----

// The text of a code, up to its zero byte, gives back its details.
pub proof fn a_code_reads_back(computer: Details) {
  require details.fits(computer)

  claim decode(encode(computer).text[..19]) == :exact(computer)

  printed_code_reads_back(encode(computer), codeword_of(computer))
  clean_tokens_are_exact(tokens_in(encode(computer).text[..19]), computer)
}

// A copy with nothing wrong or unreadable is exact, whatever its spaces, signs and look-alikes.
pub proof fn a_right_copy_is_exact(computer: Details, typed: [u8]) {
  spec places = places_in(typed)

  require details.fits(computer), places.size == 16
  require wrong_characters(places, encode(computer).text) == 0, question_marks(places) == 0

  claim decode(typed) == :exact(computer)

  // No token differs from its symbol, so there's nothing to repair.
  compare_as_symbols(typed, computer)
  clean_tokens_are_exact(tokens_in(typed), computer)
}

// ---- Rule 1, and step B: when signs are ignored ----

// Outside step A, signs change nothing but to refuse a repair that they cast doubt on.
pub proof fn other_signs_are_ignored(typed: [u8], plain: [u8]) {
  require characters_in(plain) == without_signs(characters_in(typed)), not is_in_step_a(typed)

  claim if decode(plain) fails refusal { decode(typed) fails refusal }
  claim if decode(plain) returns reading {
    if signs_cast_doubt(typed, details_in(reading)) {
      decode(typed) fails :wrong_length(_)
    } else {
      decode(typed) == reading
    }
  }

  signs_are_dropped(typed, plain)
  decode_in_steps(typed)
  decode_in_steps(plain)
  if tokens_in(typed).size != 16 and runs.search(tokens_in(typed)) is :one_fits(fit) {
    doubt_is_recognized(typed, fit)
  }
}

// The two exceptions in `other_signs_are_ignored` need a code that's one or two characters short.
// So at any other length, signs never change the result.
pub proof fn signs_matter_only_if_one_or_two_short(typed: [u8], computer: Details) {
  require is_in_step_a(typed) or signs_cast_doubt(typed, computer)

  claim 14 <= without_separators(characters_in(typed)).size <= 15

  step_a_has_at_most_two_signs(typed)
  doubt_keeps_at_most_two_signs(typed, computer)
}

// ---- Rule 2: one wrong character is corrected ----

// Any one wrong character is corrected, and question marks are filled in, up to four repairs in
// all.
pub proof fn a_slip_is_repaired(computer: Details, typed: [u8]) {
  spec places = places_in(typed)

  require details.fits(computer), places.size == 16

  spec wrong = wrong_characters(places, encode(computer).text)

  require wrong <= 1, 1 <= wrong + question_marks(places) <= 4

  claim decode(typed) is :repaired(repaired) and repaired.details == computer

  compare_as_symbols(typed, computer)

  // The codeword is found, and a place differs from it, so it's reported as repaired.
  spec word = codeword_of(computer)
  prove repair.find_codeword(tokens_in(typed)) == some(word)
  some_place_is_damaged(tokens_in(typed), word)
}

// Rule 2 as SPEC.md has it, where only spaces and the three hyphens that join the groups are
// ignored. Its claim doesn't use `places_in`, so a wrong character can't escape the rule by being
// called a separator there.
pub proof fn any_character_can_be_the_slip(computer: Details, typed: [u8]) {
  spec written = as_it_stands(typed)

  require details.fits(computer), written.size == 16
  require wrong_characters(written, encode(computer).text) == 1, question_marks(written) <= 3

  claim decode(typed) is :repaired(repaired) and repaired.details == computer

  whole_layout_is_counted(computer, typed)
  a_slip_is_repaired(computer, typed)
}

// ---- Rule 3: two wrong characters are refused ----

// Any two wrong characters are refused, however many question marks there are.
pub proof fn two_slips_are_refused(computer: Details, typed: [u8]) {
  spec places = places_in(typed)

  require details.fits(computer), places.size == 16
  require wrong_characters(places, encode(computer).text) == 2

  claim decode(typed) fails _

  compare_as_symbols(typed, computer)
}

// Rule 3 as SPEC.md has it, where only spaces and the three hyphens that join the groups are
// ignored.
pub proof fn any_two_characters_are_refused(computer: Details, typed: [u8]) {
  spec written = as_it_stands(typed)

  require details.fits(computer), written.size == 16
  require wrong_characters(written, encode(computer).text) == 2

  claim decode(typed) fails _

  whole_layout_is_counted(computer, typed)
  if places_in(typed).size == 16 { two_slips_are_refused(computer, typed) }
}

// Two wrong characters, or one beside four question marks, are called too many mistakes.
pub proof fn too_many_mistakes_are_named(computer: Details, typed: [u8]) {
  spec places = places_in(typed)

  require details.fits(computer), places.size == 16, question_marks(places) <= 4

  spec wrong = wrong_characters(places, encode(computer).text)

  require wrong == 2 or wrong == 1 and question_marks(places) == 4

  claim decode(typed) fails :too_many_mistakes

  compare_as_symbols(typed, computer)
}

// The harm behind a repair that goes too far. Whatever 16 characters are typed, the details
// returned are those of a code that they differ from by at most one wrong character, and by four
// places in all.
pub proof fn no_repair_goes_further(typed: [u8], reading: Reading) {
  spec places = places_in(typed)

  require places.size == 16
  require decode(typed) returns found and found == reading

  claim details.fits(details_in(reading))
  claim wrong_characters(places, encode(details_in(reading)).text) <= 1
  claim wrong_characters(places, encode(details_in(reading)).text) + question_marks(places) <= 4

  reading_is_of_a_codeword(typed)
  if repair.find_codeword(tokens_in(typed)) is some(word) {
    characters_match_symbols(places, tokens_in(typed), print(word), word)
  }
}

// ---- Rule 4: case, spaces and look-alikes never change the result ----

// Changing the case of letters, or swapping look-alikes, never changes the result.
pub proof fn case_and_look_alikes_are_ignored(a: [u8], b: [u8]) {
  spec first = characters_in(a)
  spec second = characters_in(b)

  require first.size == second.size
  require every i in 0..first.size { are_alike(first[i], second[i]) }

  claim if decode(a) returns reading { decode(b) == reading }
  claim if decode(a) fails refusal { decode(b) fails refusal }

  alike_characters_have_same_separators(first, second)
  alike_places_give_same_tokens(a, b)
  prove counts_in(a) == counts_in(b)
  decode_in_steps(a)
  decode_in_steps(b)
}

// A space never changes the result, wherever it's put.
pub proof fn spaces_are_ignored(spaced: [u8], plain: [u8], at: Size) {
  spec characters = characters_in(spaced)

  require characters.get(at) is some(extra) and extra.is_space()
  require characters_in(plain) == characters.without(at)

  claim if decode(plain) returns reading { decode(spaced) == reading }
  claim if decode(plain) fails refusal { decode(spaced) fails refusal }

  // Both texts give the same tokens and the same counts of signs, and those decide the answer.
  separator_is_dropped(characters, characters_in(plain), at)
  alike_places_give_same_tokens(spaced, plain)
  prove counts_in(spaced) == counts_in(plain)
  decode_in_steps(spaced)
  decode_in_steps(plain)
}

// ---- Rule 5: every repair is reported ----

// Whatever is typed, it's called exact only if it's the very code of the details returned.
// `a_right_copy_is_exact` says that such a copy is never called repaired.
pub proof fn exact_means_unchanged(typed: [u8], computer: Details) {
  spec places = places_in(typed)

  require decode(typed) returns :exact(found) and found == computer

  claim places.size == 16
  claim every place in 0..16 { is_as_printed(places, encode(computer).text, place) }

  reading_is_of_a_codeword(typed)
}

// With 16 characters, the repairs are just the places that differ from the code that's shown, in
// order.
pub proof fn repairs_are_all_reported(typed: [u8], repaired: Repaired) {
  spec places = places_in(typed)
  spec repairs = repaired.repairs

  require places.size == 16
  require decode(typed) returns :repaired(found) and found == repaired

  claim repaired.code == encode(repaired.details) and not repairs.is_empty()
  claim every place in 0..16 {
    repairs.any(listed => listed.position == place + 1)
      == not is_as_printed(places, repaired.code.text, place)
  }

  claim every listed in repairs {
    listed.position <= 16
      and listed.character == character_at(repaired.code.text, listed.position - 1)
      and listed.damage == if places[listed.position - 1] == '?' { :unreadable } else { :wrong }
  }

  claim every i in 1..repairs.size { repairs[i - 1].position < repairs[i].position }

  prove read_tokens(tokens_in(typed)) == :repaired(repaired)
  reading_is_of_a_codeword(typed)
}

// Making the listed repairs to a short or long code gives just the code that's shown.
// `only_a_run_is_repaired` says that it's never called exact.
pub proof fn the_repairs_give_the_code(typed: [u8], repaired: Repaired) {
  spec places = places_in(typed)

  require places.size != 16, decode(typed) returns :repaired(found) and found == repaired

  claim with_repairs(places, repaired.repairs) is some(mended)
    and mended.size == 16
    and every place in 0..16 { is_as_printed(mended, repaired.code.text, place) }

  spec tokens = tokens_in(typed)
  if runs.search(tokens) is :one_fits(fit) {
    prove shows(repaired.code, fit.word)
    repairs_mend_so_far(places, tokens, fit.word, fit.start, max(places.size, 16))
    if with_repairs(places, repaired.repairs) is some(text) {
      characters_match_symbols(
        text,
        fit.word.map(symbol => Token.symbol(symbol)),
        repaired.code,
        fit.word,
      )
    }
  }
}

// ---- Rule 7: a sticker keeps its meaning ----

// Every code is printed in the format that README.md describes.
pub proof fn a_code_is_in_the_format(computer: Details) {
  require details.fits(computer)

  claim is_sticker_for(encode(computer).text[..19], computer) and encode(computer).text[19] == 0

  text_holds_word(encode(computer), codeword_of(computer))
}

// A sticker in that format gives its details, whichever version printed it.
pub proof fn a_sticker_keeps_its_meaning(sticker: [u8], computer: Details) {
  require is_sticker_for(sticker, computer)

  claim decode(sticker) == :exact(computer)

  only_one_sticker(sticker, computer)
  a_code_reads_back(computer)
}

// ---- Rule 8: one run is repaired, and never gives another computer ----

// The harm behind repairing runs. However long the run is, and however many question marks there
// are, it never gives another computer's details.
pub proof fn a_run_never_gives_another_computer(computer: Details, typed: [u8]) {
  require details.fits(computer), has_one_run(places_in(typed), encode(computer).text)

  claim if decode(typed) returns reading { details_in(reading) == computer }

  own_code_fits(typed, tokens_in(typed), computer)
}

// Within the limits, it's repaired or else refused because more than one code fits.
pub proof fn a_run_is_repaired(computer: Details, typed: [u8]) {
  require details.fits(computer), has_one_run(places_in(typed), encode(computer).text)
  require is_within_run_limits(places_in(typed)), not signs_cast_doubt(typed, computer)

  claim (decode(typed) fails :several_fit)
    or decode(typed) is :repaired(repaired) and repaired.details == computer

  decode_in_steps(typed)
  own_code_fits(typed, tokens_in(typed), computer)
  if runs.search(tokens_in(typed)) is :one_fits(fit) { doubt_is_recognized(typed, fit) }
}

// That refusal is only given within the limits, and if two computers' codes really do fit.
pub proof fn several_fit_only_if_they_do(typed: [u8]) {
  spec places = places_in(typed)

  require decode(typed) fails :several_fit

  claim is_within_run_limits(places)
  claim any a: Details {
    any b: Details {
      a != b
        and details.fits(a)
        and details.fits(b)
        and has_one_run(places, encode(a).text)
        and has_one_run(places, encode(b).text)
    }
  }

  prove runs.search(tokens_in(typed)) == :several_fit
  prove every a: runs.Fit {
    if runs.is_fit(tokens_in(typed), a) {
      details.fits(a.details)
        and has_one_run(places, encode(a.details).text)
        and codeword_of(a.details) == a.word
    }
  } by {
    fit_is_a_run(typed, a)
  }
}

// The harm behind a run that's repaired too freely. Whatever short or long code is typed, it's
// repaired only within the limits, and only to a code that it fits with no wrong character.
pub proof fn only_a_run_is_repaired(typed: [u8], reading: Reading) {
  spec places = places_in(typed)

  require places.size != 16, decode(typed) returns found and found == reading

  claim is_within_run_limits(places)
  claim reading is :repaired(repaired)
    and repaired.code == encode(repaired.details)
    and has_one_run(places, repaired.code.text)

  if runs.search(tokens_in(typed)) is :one_fits(fit) { fit_is_a_run(typed, fit) }
}

// ---- Rule 9: a code of 16 characters is never searched for a run ----

// A code is refused for its length or its question marks only when those are at fault. So one with
// 16 characters gets none of the refusals that a short or long one does. `repairs_are_all_reported`
// says that it gets none of their repairs.
pub proof fn a_refusal_says_why(typed: [u8]) {
  spec places = places_in(typed)

  claim if decode(typed) fails refusal {
    (refusal is :wrong_length(_) | :several_fit) == (places.size != 16)
  }

  claim if places.size < 13 or places.size > 20 { decode(typed) fails :wrong_length(_) }
  claim if decode(typed) fails :wrong_length(size) { size == places.size }
  claim (decode(typed) fails :too_many_unreadable)
    == (places.size == 16 and question_marks(places) > 4)

  decode_in_steps(typed)
}

// ---- Rule 10: one or two wrong characters never give another computer ----

// In a code of 16 places, a slip or two never gives another computer's details.
pub proof fn never_another_computer(computer: Details, typed: [u8]) {
  spec places = places_in(typed)

  require details.fits(computer), places.size == 16
  require wrong_characters(places, encode(computer).text) <= 2

  claim if decode(typed) returns reading { details_in(reading) == computer }

  compare_as_symbols(typed, computer)
}

// The same holds outside step A, whichever of the signs were slips and whichever were added.
// `copied` is the 16 characters that were meant as the code, and the library isn't told which those
// are.
pub proof fn added_signs_never_give_another_computer(
  computer: Details,
  typed: [u8],
  copied: [Char],
) {
  require details.fits(computer), copied.size == 16, can_be_read_as(characters_in(typed), copied)
  require wrong_characters(copied, encode(computer).text) <= 2, not is_in_step_a(typed)

  claim if decode(typed) returns reading { details_in(reading) == computer }

  only_separators_are_dropped(characters_in(typed), copied)
  if places_in(typed).size == 16 {
    // No sign was a slip, so the places are just what was copied.
    kept_signs_were_typed(characters_in(typed), copied, 16, 16)
    never_another_computer(computer, typed)
  } else {
    // What was copied casts doubt on a repair to any other code.
    prove is_within_two(copied, computer)
    decode_in_steps(typed)
    if runs.search(tokens_in(typed)) is :one_fits(fit) { doubt_is_recognized(typed, fit) }
  }
}

// ---- The terms that the laws use ----

// The characters that take up a place in a code.
spec fn places_in(typed: [u8]) -> [Char] {
  if is_in_step_a(typed) { as_it_stands(typed) } else { without_separators(characters_in(typed)) }
}

// Whether the text is read as it stands, with each sign as a wrong character.
spec fn is_in_step_a(typed: [u8]) -> Bool {
  opaque

  claim if result {
    without_separators(characters_in(typed)).size < as_it_stands(typed).size
      and as_it_stands(typed).size == 16
  }

  without_separators(characters_in(typed)).size < 16
    and as_it_stands(typed).size == 16
    and question_marks(as_it_stands(typed)) <= 3
    and any computer: Details { is_within_two(as_it_stands(typed), computer) }
}

// Whether 16 characters are this computer's code with at most two wrong.
spec fn is_within_two(places: [Char], computer: Details) -> Bool {
  details.fits(computer)
    and encode(computer) returns code
    and wrong_characters(places, code.text) <= 2
}

// Step B's reasons to refuse a repair to this computer's code. With some of its signs kept, a short
// text is within two wrong characters of another's, or is this one with two signs for characters.
spec fn signs_cast_doubt(typed: [u8], computer: Details) -> Bool {
  opaque

  claim if result { without_separators(characters_in(typed)).size < 16 }

  others = without_separators(characters_in(typed)).size
  others < 16 and any copied: List<Char> {
    copied.size == 16 and can_be_read_as(characters_in(typed), copied) and any meant: Details {
      is_within_two(copied, meant) and (meant != computer or others == 14)
    }
  }
}

spec fn details_in(reading: Reading) -> Details {
  match reading {
    :exact(computer) => computer
    :repaired(repaired) => repaired.details
  }
}

// Makes the repairs in the order listed. It's none if one of them isn't as README.md describes.
spec fn with_repairs(places: [Char], repairs: [Repair]) -> [Char]? {
  last = repairs.last() else return places
  earlier = repairs[..repairs.size - 1]
  text = try with_repairs(places, earlier)

  // An extra's position is among the characters typed, some of which may have gone by now.
  removed = if last.damage is :extra { earlier.count(listed => listed.damage is :extra) } else { 0 }
  at = last.position - 1 - removed
  if not 0 <= at <= text.size { return none }

  character = Char(last.character)
  match last.damage {
    :left_out => text[..at] + [character] + text[at..]
    :extra if at < text.size and last.character == 0 => text[..at] + text[at + 1..]
    :unreadable if text.get(at) == some('?') => text[..at] + [character] + text[at + 1..]
    else => none
  }
}
