# Notes

## Open questions
- **Is punctuation in place of a character still a wrong character?** It's taken to be, since only
  a space is let off rules 2 and 3. So it's ignored except where that would break them:
  `16X1 3..7 7MG2 3XRH` is still refused, and `16?1 3.J7 7M?2 3X?H` is still repaired. The price is
  that `16X1 30J7 7MG2 3XH.` is refused too, as its last two may be wrong. If punctuation were just
  a space, `YWQ3 ?X.? EGM7 ACX3`, with two wrong, would give another computer's details.
- **Which of rules 2 and 8 gives way when one text falls under both?** Rule 2 does, so it's refused.
  `TV4V TEGF ?01? Y7Y.` is one computer's code with its last character wrong, and another's with one
  left out and a closing full stop. It gives way to rule 3 too, as in `16X1 30J7 7MG2 3X-H.`.

## Rules that must always hold
1. A code that I copy correctly gives back exactly the details that it was made from.
2. If I get any one character wrong, it's located and corrected, unless punctuation lets the same
   text be read as another computer's code, or as two wrong characters.
3. If I get any two characters wrong, and leave out or add none, the code is refused, with or
   without question marks. I'm never shown another computer's details for it. A space in place of a
   character is a character left out, not a wrong one.
4. Case, spaces and the listed look-alike letters never change the result.
5. A repaired code is always reported as repaired, with the position of each repair, and a code that
   needed none never is.
6. Nothing that I type, and no details that the workshop enters, can crash the workshop program.
7. A sticker that has been printed keeps its meaning in every later version.
8. If my code comes out short or long, and my only slip besides question marks is one run left out
   or added, I'm never shown another computer's details. Within README.md's limits, I get my own or
   I'm told that more than one code fits.
9. A short or long code is never called exact, and making the listed repairs to what I typed gives
   just the code that I'm shown.
10. A code that comes to 16 characters, not counting punctuation, is never searched for a run. With
    no punctuation, it gets the answer that it got before runs were repaired.
11. If I copy all 16 characters correctly, the code is exact, however much punctuation I add and
    wherever I put it. Punctuation means the five marks that README.md lists.

## Other rules
- A repair's position doesn't count the spaces, hyphens or punctuation between characters.
- Repairs are listed from left to right as they were typed, so positions can repeat or go down after
  extra characters.
- The kinds of repair and of refusal keep their numbers in C. New ones go at the end.
- Two characters that are swapped are two wrong characters, so the code is refused.
- A code whose ninth and tenth characters are both 0, such as a row of zeros, is never issued. It's
  refused even if its check characters are right, or would be after a repair. But if a slip in a
  real code put a 0 there, that's repaired like any other. A short or long code is never repaired to
  one, and it doesn't count as a second code that fits.
- If several details don't fit, the first is named, in the order batch, memory, disk, year, month.
- The sticker program shows repaired details only after an answer of just `y` or `yes`, in any case.
- It exits with 1 for a refusal or a repair that isn't confirmed, with 2 for bad arguments, and with
  3 if it can't write its output.
