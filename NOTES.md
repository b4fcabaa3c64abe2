# Notes

## Rules that must always hold
README.md says what a sign, a run and steps A and B are. Comments in the code refer to these rules
by their numbers.

1. If I copy all 16 characters correctly, the code gives back exactly the details that it was made
   from. With 16 or more other characters, signs never change the result, however many I add and
   wherever I put them.
2. If I get any one character wrong, it's located and corrected, beside up to three question marks.
   It can be a sign if my groups are joined by spaces, nothing or three hyphens, and I add nothing.
3. If I get any two characters wrong, and leave out or add none, the code is refused, with or
   without question marks. They can be signs, on the same terms as in rule 2. A space in place of a
   character is a character left out, not a wrong one.
4. Case, spaces and the listed look-alike letters never change the result.
5. A repaired code is always reported as repaired, with the position of each repair, and a code that
   needed none never is. So a short or long code is never called exact. Making the listed repairs to
   what I typed gives just the code that I'm shown.
6. Nothing that I type, and no details that the workshop enters, can crash the workshop program.
7. A sticker that has been printed keeps its meaning in every later version.
8. Outside step A, if my code comes out short or long, and my only slip besides question marks is
   one run left out or added, I'm never shown another computer's details, whatever signs I add.
   Within README.md's limits, I get my own or I'm told that more than one code fits, unless step B
   refuses the repair.
9. A code that comes to 16 characters, not counting signs, is never searched for a run.
10. Outside step A, one or two wrong characters never give another computer's details, whatever
    signs I add anywhere.

## Other rules
- Step B may keep any sign, even one of the three hyphens that step A sets aside.
- A very long text takes time in proportion to its size, however many signs it has.
- In a list of repairs, positions can repeat or go down after extra characters.
- Two characters that are swapped are two wrong characters, so the code is refused.
- A code that's never issued is refused even if its check characters are right, or would be after a
  repair. But a slip that leaves 00 in a real code's ninth and tenth places is repaired like any
  other. A code that's never issued doesn't count as a computer's code in step A or B.
- If several details don't fit, the first is named, in the order batch, memory, disk, year, month.
- The kinds of repair and of refusal keep their numbers in C. New ones go at the end.
- The sticker program shows repaired details only after an answer of just `y` or `yes`, in any case.
- The sticker program exits with 1 for a refusal or a repair that isn't confirmed, with 2 for bad
  arguments, and with 3 if it can't write its output.
