# Reviews

## 2027-01-07, after the punctuation ticket

One bug was found. Unless another is named, the sticker is `16X1 30J7 7MG2 3XRH`: batch 1042,
8192 MB, 500 GB, June 2028. Each text was given to `sticker read`, and the answer was `y`.

### Bug: two wrong characters give another computer's details, if one is a hyphen and a full stop follows

- **Input:** `16X1 30J- 7MG? A?RH.`. Characters 8 and 13 are wrong, and 12 and 14 are unreadable.
  `16X1-30J--7MG?-A?RH.` does the same.
- **Right answer:** refused for too many mistakes, as it is without the full stop, or with `#` for
  the hyphen. SPEC.md and rule 3 in NOTES.md refuse any two wrong characters, and the ticket says
  that wrong characters are dealt with beside punctuation as they are without it. The text is also
  another computer's code with a stray hyphen and a wrong full stop, but NOTES.md says that rule 2
  then gives way to rule 3.
- **What it did:** offered `16X1 30J7 MG7A ERH9`, with "Character 16 was wrong, and should be 9" and
  nothing about the hyphen, and then printed a warranty until 2057-02.
- **With one question mark:** `26K0 H1-F 8NPY 2XD?.`, for the sticker `26K0 H15F 8NPY WXDY`
  (1000 GB, 2030-12), gave 1255 GB and 2060-01.
- **How often:** for such slips on random codes, about once in 1,100 beside three question marks,
  and once in 70,000 beside two. The build before the ticket gives the same wrong answers.

### For the owner to decide

README.md or NOTES.md names each of these, or the rule behind it. The first three can give another
computer's details, though only as a repair that has to be confirmed.

1. **Should two wrong characters be refused when one is a mark and the code has other marks?**
   `16X1 30J7 CMG? 3XR/` is refused. But `16X1 30J7 CMG? 3XR/.` and `16X1, 30J7, CMG?, 3XR/` give
   batch 1024, 200704 MB and 2540 GB. Both were refused before the ticket. It's about once in 3,000
   beside two question marks, and can happen with none: `29AY H08K/70T0 .HAT`, for the sticker
   `29A0 H08K 70T0 1HAT`, gives 211968 MB for 4096. README.md admits this gap. Rule 3 and the first
   open question in NOTES.md say that there's none, so either they or the program must change.
2. **Should a closing full stop lift the limit of three unknown places?** `H??1 3?J7 7MG2 3RH.` has
   one character wrong, one left out and three unreadable, which is past the limit. With its full
   stop it's repaired to `H2Q1 3VJ7 7MG2 3RHV`. That's about once in 1,000, which is three times the
   worst figure in README.md's table for a run beside another slip.
3. **Should rule 8 hold for a code with one hyphen between its groups?** In `16X1 0?7-7MG2 3??H.`,
   the only slip is one character left out. It gives 7424 MB and 20394 GB, and is refused without
   the full stop. That's about once in 1,000 beside three question marks. One hyphen among dashes,
   as a phone may leave them, counts as a lone one too, so `16X1-30J7–7MG2–3RH` is refused.
4. **Should one mark stop a single slip from being repaired?** NOTES.md asks this of a closing full
   stop, as in `16X1 30J7 7MG2 3XH.`, at 1 in 15. With one slash between the middle groups instead,
   about 1 in 8 codes with a character left out, or typed as a hyphen, are refused.
5. **Should a closing full stop ever be reported as a repair?** `16X1 30J7 7MG2 3X-?.` gives the
   right details, but says that 15 was unreadable and 16 was wrong. Without the full stop, it
   rightly says the reverse. The ticket says that marks aren't reported as repairs.

### What was tried

All of it went through the released C library, and the stickers came from a separate encoder.
- Right copies and 12 kinds of slip, in 9 layouts, with none to three question marks, on 20,000
  codes each. Right copies always gave their own details. Wrong characters from the alphabet were
  always repaired if there was one, and refused if there were two, whatever the punctuation.
- 300,000 damaged texts with no punctuation got the same answers as before the ticket.
- 48 MB each of prose, letters, spaces, hyphens, full stops, dashes and invalid UTF-8 was refused in
  under half a second, no slower than before, and in at most 8 bytes for each byte.
- An empty text, a code given twice, a row of zeros, a byte order mark, other dashes, cut UTF-8,
  details at and past their limits, near misses for "yes", and output to a full disk.
