# Reviews

## 2027-01-07, after the punctuation ticket

One bug was found. Unless another is named, the sticker is `16X1 30J7 7MG2 3XRH`: batch 1042,
8192 MB, 500 GB, June 2028. Each text was given to `sticker read`, and the answer was `y`.

### Bug: two wrong characters give another computer's details, if one is a hyphen and a full stop follows

- **Input:** `16X1 30J- 7MG? A?RH.`. Characters 8 and 13 are wrong, and 12 and 14 are unreadable.
  `16X1-30J--7MG?-A?RH.` does the same.
- **Right answer:** refused for too many mistakes, as it is without the full stop, or with `#` for
  the hyphen. SPEC.md and rule 3 in NOTES.md refuse any two wrong characters, and the ticket says
  that wrong characters are dealt with beside punctuation as they are without it. The text is also
  another computer's code with a stray hyphen and a wrong full stop, but NOTES.md says that rule 2
  then gives way to rule 3.
- **What it did:** offered `16X1 30J7 MG7A ERH9`, with "Character 16 was wrong, and should be 9" and
  nothing about the hyphen, and then printed a warranty until 2057-02.
- **With one question mark:** `26K0 H1-F 8NPY 2XD?.`, for the sticker `26K0 H15F 8NPY WXDY`
  (1000 GB, 2030-12), gave 1255 GB and 2060-01.
- **How often:** for such slips on random codes, about once in 1,100 beside three question marks,
  and once in 70,000 beside two. The build before the ticket gives the same wrong answers.

### For the owner to decide

README.md or NOTES.md names each of these, or the rule behind it. The first three can give another
computer's details, though only as a repair that has to be confirmed.

1. **Should two wrong characters be refused when one is a mark and the code has other marks?**
   `16X1 30J7 CMG? 3XR/` is refused. But `16X1 30J7 CMG? 3XR/.` and `16X1, 30J7, CMG?, 3XR/` give
   batch 1024, 200704 MB and 2540 GB. Both were refused before the ticket. It's about once in 3,000
   beside two question marks, and can happen with none: `29AY H08K/70T0 .HAT`, for the sticker
   `29A0 H08K 70T0 1HAT`, gives 211968 MB for 4096. README.md admits this gap. Rule 3 and the first
   open question in NOTES.md say that there's none, so either they or the program must change.
2. **Should a closing full stop lift the limit of three unknown places?** `H??1 3?J7 7MG2 3RH.` has
   one character wrong, one left out and three unreadable, which is past the limit. With its full
   stop it's repaired to `H2Q1 3VJ7 7MG2 3RHV`. That's about once in 1,000, which is three times the
   worst figure in README.md's table for a run beside another slip.
3. **Should rule 8 hold for a code with one hyphen between its groups?** In `16X1 0?7-7MG2 3??H.`,
   the only slip is one character left out. It gives 7424 MB and 20394 GB, and is refused without
   the full stop. That's about once in 1,000 beside three question marks. One hyphen among dashes,
   as a phone may leave them, counts as a lone one too, so `16X1-30J7–7MG2–3RH` is refused.
4. **Should one mark stop a single slip from being repaired?** NOTES.md asks this of a closing full
   stop, as in `16X1 30J7 7MG2 3XH.`, at 1 in 15. With one slash between the middle groups instead,
   about 1 in 8 codes with a character left out, or typed as a hyphen, are refused.
5. **Should a closing full stop ever be reported as a repair?** `16X1 30J7 7MG2 3X-?.` gives the
   right details, but says that 15 was unreadable and 16 was wrong. Without the full stop, it
   rightly says the reverse. The ticket says that marks aren't reported as repairs.

### What was tried

All of it went through the released C library, and the stickers came from a separate encoder.
- Right copies and 12 kinds of slip, in 9 layouts, with none to three question marks, on 20,000
  codes each. Right copies always gave their own details. Wrong characters from the alphabet were
  always repaired if there was one, and refused if there were two, whatever the punctuation.
- 300,000 damaged texts with no punctuation got the same answers as before the ticket.
- 48 MB each of prose, letters, spaces, hyphens, full stops, dashes and invalid UTF-8 was refused in
  under half a second, no slower than before, and in at most 8 bytes for each byte.
- An empty text, a code given twice, a row of zeros, a byte order mark, other dashes, cut UTF-8,
  details at and past their limits, near misses for "yes", and output to a full disk.

## 2027-01-07, a second look

Two more bugs were found. Each needs a code with hyphens other than the usual three, and
gives its wrong details only as a repair to be confirmed. Unless another is named, the sticker is
the same. Each text was given to `sticker read` and answered `y`. The bug above is still there.

### Bug: one wrong character gives another computer's details, if it's a mark and the code has one hyphen and other punctuation

- **Input:** `16X1 /0J7-7MG? ??RH.`. Only character 5 is wrong, and 12 to 14 are unreadable.
  `16X1–/0J7-7MG?–??RH`, where a phone turned two of the three hyphens into dashes, does the same.
- **Right answer:** the sticker's own details, as with `#` for the slash, or else a refusal, as
  without the full stop. SPEC.md and rule 2 correct any one wrong character. Where punctuation lets
  the text be read as another computer's code too, NOTES.md says that it's refused.
- **What it did:** offered `16X1 0J7Y 7MG8 7PRH`, with "Character 8 was wrong, and should be Y", and
  then printed 7424 MB and 14528 GB. The build before the ticket refused both texts.
- **With one question mark:** `0PV0-?044–7E5/–WA40`, for the sticker `0PV0 H044 7E5A WA40`, was
  offered as `0PV0 T204 47E5 WA40`.
- **With none, it's usually refused:** `16X1 /0J7-7MG2 3XRH.` has "too many mistakes", though it's
  repaired without the full stop. So has `16X1-30J7–7MG2–3XR/`. No other computer's code fits
  either, and neither reads as two wrong characters, so rule 2's exceptions don't apply.
- **How often:** for such slips on random codes, 7 in 8 are refused with no question marks, and
  about 1 in 1,600 give another computer's details beside three.
- This is where questions 1 and 3 above meet. README.md admits each of those, but doesn't say that
  a single wrong character can give another computer's details.

### Bug: two wrong characters give another computer's details, if one is a hyphen and the code follows a `-` or is joined by `--`

- **Input:** `- 16X1 30J7 7M?2 H?R-`, written as an item in a list. Characters 13 and 16 are wrong,
  and 11 and 14 are unreadable.
- **Right answer:** refused, as it is without the first hyphen, or with `#` for the last. SPEC.md
  and rule 3 refuse any two wrong characters. The owner has accepted a gap for a partly hyphenated
  code, but in these texts either all of the groups are joined by hyphens or none are.
- **What it did:** offered `16X1 30AJ 77MT 2HCR`, with "Character 7 was left out", and then printed
  307 GB and a warranty until 2027-06.
- **With the groups joined:** `- 16X?-30J7-CMG?-3XR-` gave batch 1024 and 200704 MB, and
  `1691--?0J?--7MG2--3-RH` gave batch 1024 and 13312 MB. A hyphen after the code has the same effect.
- **With no question marks:** `- 1JX0 -044 7H4Y -ET4`, for the sticker `1JX0 8044 7H4Y JET4`, was
  offered as `1JV0 X004 47H4 YET4`, and `- 16X1 3--7 7MG2 3XRH` is repaired. README.md calls it
  proved that "Two hyphens in place of characters are refused, if all the groups are joined by
  hyphens or none are". The laws cover only a text that has no other hyphen.
- **How often:** about once in 2,900 beside two question marks. If both wrong characters are
  hyphens, it's about once in 2,400 beside one, and once in 70,000 beside none. It's older than the
  ticket.

### For the owner to decide

These follow the five above. README.md or NOTES.md names the rule behind each.

6. **Should a hyphen before or after the code take up a place?** It does if a character is left out,
   as a lone one between the groups does in question 3. So `- 16X1 30J7 7MG2 3XR` is refused, as are
   about 14 in 15 such slips. Beside three question marks, about 1 in 1,100 give another computer's
   details: `- 05G0 80M 8??X 8?G5`, for `05G0 80JM 8M8X 8NG5`, is offered as `D05G 080M 8GJX 8NG5`.
7. **Should a wrong character that's a mark be corrected less often than any other?** SPEC.md
   corrects them all. `08N0 H15F 821H H5P/`, for the sticker `08N0 H15F 821H H5PD`, was repaired
   before the ticket, and is now refused because another code fits. That's very rare with no
   question marks, but about 1 in 3,300 beside two, and 1 in 100 beside three. With three and a
   closing full stop, as in `16?1 3.J7 7M?2 3X?H.`, it's refused for its length, where a `#` is
   repaired.

### What was tried

All of it went through the released C library, and the stickers came from a separate encoder.
- 750,000 damaged texts got just the answers of a separate model of README.md's reading rules,
  including each repair's kind, position and order, and each refusal's reason. They mixed wrong
  characters, runs, swaps, question marks, hyphens and marks, on random and realistic details, and
  on codes that are mostly zeros or never issued.
- 8 kinds of slip in 14 layouts, with none to three question marks, on 20,000 realistic codes each.
  That found both bugs. README.md's figures of 1 in 15 and 2 in 5 held.
- Every Unicode character, both added to a code and in place of a character. Only spaces, hyphens
  and the five marks are ignored. Invalid UTF-8 was counted as Python counts it in 400,000 texts.
- Eight threads at once on 80 KB stacks, zero bytes in the text, and a null pointer with no size.
  Valgrind found no leak, bad read or race.
- README.md's example as C99, as C++, linked statically and with link-time optimization. The sticker
  program with its input or output closed, with the lowest 64-bit number and with leading zeros.
