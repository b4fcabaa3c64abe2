# Notes

## Open questions
None.

## Rules that must always hold
1. A code that I copy correctly gives back exactly the details that it was made from.
2. If I get any one character wrong, it's located and corrected, beside up to three question marks.
   It can be a hyphen or punctuation if my groups are joined by spaces, nothing or three hyphens,
   and I add nothing.
3. If I get any two characters wrong, and leave out or add none, the code is refused, with or
   without question marks. I'm never shown another computer's details for it. A space in place of a
   character is a character left out, not a wrong one.
4. Case, spaces and the listed look-alike letters never change the result.
5. A repaired code is always reported as repaired, with the position of each repair, and a code that
   needed none never is.
6. Nothing that I type, and no details that the workshop enters, can crash the workshop program.
7. A sticker that has been printed keeps its meaning in every later version.
8. If my code comes out short or long, and my only slip besides question marks is one run left out
   or added, I'm never shown another computer's details. Within README.md's limits, I get my own or
   I'm told that more than one code fits.
9. A short or long code is never called exact, and making the listed repairs to what I typed gives
   just the code that I'm shown.
10. A code that comes to 16 characters, not counting punctuation, is never searched for a run. With
    no punctuation, it gets the answer that it got before runs were repaired.
11. If I copy all 16 characters correctly, the code is exact, however much punctuation I add and
    wherever I put it. Punctuation means the five marks that README.md lists.

## Other rules
- A repair's position doesn't count the spaces, hyphens or punctuation between characters.
- Repairs are listed from left to right as they were typed, so positions can repeat or go down after
  extra characters.
- The kinds of repair and of refusal keep their numbers in C. New ones go at the end.
- Two characters that are swapped are two wrong characters, so the code is refused.
- A code whose ninth and tenth characters are both 0, such as a row of zeros, is never issued. It's
  refused even if its check characters are right, or would be after a repair. But if a slip in a
  real code put a 0 there, that's repaired like any other. A short or long code is never repaired to
  one, and it doesn't count as a second code that fits.
- If several details don't fit, the first is named, in the order batch, memory, disk, year, month.
- The sticker program shows repaired details only after an answer of just `y` or `yes`, in any case.
- It exits with 1 for a refusal or a repair that isn't confirmed, with 2 for bad arguments, and with
  3 if it can't write its output.
