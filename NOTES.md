# Notes

## Open questions
- **How large can the details be?** SPEC.md gives no ranges, and a code of a fixed length needs
  some. README.md lists the ones chosen. Check them against the inventory before printing stickers,
  above all that a batch is a plain number no greater than 24,388.
- **Is the "warranty month" the month in which the warranty ends?** It's taken to be. The library
  only carries a year and a month, so a starting month would work as well.
- **Which look-alikes are "listed"?** SPEC.md has no list, so README.md gives one.
- **How many question marks may a code have?** SPEC.md doesn't say. Rules 2 and 3 hold with up to
  three. Four, such as a whole group, are filled in only if nothing else is wrong, since correcting
  a character as well would break rule 3.
- **Should a wrong character be corrected beside three question marks?** It is, as rule 2 asks. But
  then a code with three or more wrong characters, or with one left out and another added, is
  offered as a repair of another computer's up to about once in 70 times. With no correcting beside
  three, the worst case would be four question marks, at about once in 840.
- **Are the characters easy enough to tell apart?** The alphabet has both `M` and `N`, `D` and `0`,
  and `G` and `6`. One such mix-up is repaired and two are refused. Rule 7 fixes the alphabet once
  stickers are printed.
- **Is a space in place of a character a wrong character?** Rules 2 and 4 disagree. Rule 4 is
  followed, so the code is refused for its length.

## Rules that must always hold
1. A code that I copy correctly gives back exactly the details that it was made from.
2. If I get any one character wrong, it's located and corrected.
3. If I get any two characters wrong, the code is refused, with or without question marks. I'm never
   shown another computer's details for it.
4. Case, spaces and the listed look-alike letters never change the result.
5. A repaired code is always reported as repaired, with the position of each repair, and a code that
   needed none never is.
6. Nothing that I type, and no details that the workshop enters, can crash the workshop program.
7. A sticker that has been printed keeps its meaning in every later version.

## Other rules
- A repair's position counts the code's characters from 1 to 16, and not the spaces or hyphens
  between them.
- Two characters that are swapped are two wrong characters, so the code is refused.
- A code whose ninth and tenth characters are both 0, such as a row of zeros, is never issued. It's
  refused even if its check characters are right, or would be after a repair. But if a slip in a
  real code put a 0 there, that's repaired like any other.
- If several details don't fit, the first is named, in the order batch, memory, disk, year, month.
- The sticker program shows repaired details only after an answer of just `y` or `yes`, in any case.
- It exits with 1 for a refusal or a repair that isn't confirmed, with 2 for bad arguments, and with
  3 if it can't write its output.
