# equipcode

A charity in Uganda gives donated computers to schools. Its workshop puts a sticker on each one,
with a code such as `16X1 30J7 7MG2 3XRH`. When a computer has a fault, someone at the school reads
that sticker over the phone, and someone at the charity types it in.

This library makes those codes and reads them back, for the workshop's program, which is written in
C. A code holds the computer's batch, memory, disk and the month in which its warranty ends. It also
has check characters, so that a slip in copying it can be found and repaired.

## What you can count on

- A code that's copied correctly gives back exactly the details that it was made from. You can add
  hyphens, commas, full stops or slashes to it anywhere.
- Case, spaces and look-alikes, such as `O` for `0`, never change the result.
- You can type a `?` for a character that you can't read. Up to four are filled in.
- Any one wrong character is located and corrected, and any two are refused.
- Up to three characters in a row that were left out, or four that were added, can nearly always be
  repaired.
- Every repair is reported with its position. Have someone confirm it against the sticker, because a
  code with several slips can pass for another computer's.
- A sticker that has been printed keeps its meaning in every later version.

The sections from "The code" on give the limits that apply when slips come together.

## Make and read a code

These commands build the library and `sticker`, a small program that calls it. Run them in this
folder.

    stet release equipcode.stet --lib c -o out
    cc -O2 -iquote out hosts/c/sticker.c out/libequipcode.a -o out/sticker

To make a code, give the batch number, the memory in MB, the disk in GB, and the year and month in
which the warranty ends. This computer is from batch 1042, has 8192 MB of memory and a 500 GB disk,
and is under warranty until June 2028.

```
$ out/sticker make 1042 8192 500 2028 6
16X1 30J7 7MG2 3XRH
```

To read a code, put it in quotes.

```
$ out/sticker read '16X1 30J7 7MG2 3XRH'
Batch 1042, 8192 MB of memory, 500 GB disk, warranty until 2028-06
```

If the code needs repairs, the program lists them, and shows the details once you answer `y`.

```
$ out/sticker read 'l6?1 3oj7 7ng2 3xrh'
Character 3 was unreadable, and should be X.
Character 10 was wrong, and should be M.
Could the sticker say 16X1 30J7 7MG2 3XRH? [y/N]
y
Batch 1042, 8192 MB of memory, 500 GB disk, warranty until 2028-06
$ out/sticker read '16X1 3J7 7MG2 3XRH'
Character 6 was left out, and should be 0.
Could the sticker say 16X1 30J7 7MG2 3XRH? [y/N]
y
Batch 1042, 8192 MB of memory, 500 GB disk, warranty until 2028-06
```

## Call it from C

`equipcode_encode` makes a code, and `equipcode_decode` reads one. This program makes the code
above, and then reads a copy that has an `N` for its `M`.

```c
#include <stdio.h>
#include <string.h>
#include "equipcode.h"

int main(void) {
  equipcode_Details laptop = {
    .batch = 1042, .memory_mb = 8192, .disk_gb = 500, .warranty_year = 2028, .warranty_month = 6,
  };
  equipcode_CodeOrBadDetail made = equipcode_encode(&laptop);
  if (made.kind == equipcode_CodeOrBadDetail_failed) return 1;  // made.failed names the detail.
  puts((const char *)made.ok.text.data);

  const char *typed = "16X1 30J7 7NG2 3XRH";
  equipcode_ReadingOrRefusal read =
      equipcode_decode((equipcode_Bytes){(const uint8_t *)typed, strlen(typed)});
  if (read.kind == equipcode_ReadingOrRefusal_failed) return 1;  // read.failed says why.

  if (read.ok.kind == equipcode_Reading_exact) {
    printf("Batch %d\n", (int)read.ok.exact.batch);
  } else {
    // Have someone confirm read.ok.repaired.repairs before you use read.ok.repaired.details.
    printf("Did you mean %s?\n", (const char *)read.ok.repaired.code.text.data);
  }
  equipcode_drop_Reading(&read.ok);
}
```

Save it as out/example.c, and then compile and run it.

```
$ cc -O2 -iquote out out/example.c out/libequipcode.a -o out/example
$ out/example
16X1 30J7 7MG2 3XRH
Did you mean 16X1 30J7 7MG2 3XRH?
```

out/equipcode.h describes each type, and hosts/c/sticker.c is a complete caller. A reading is the
only thing to free, and the library keeps no state.

## The code

A code has 16 characters from `0123456789ACDEFGHJKMNPQRTVWXY`, which are the digits of base 29.

| Characters | Hold | Range |
|-|-|-|
| 1 to 3 | Batch | 0 to 24,388 |
| 4 and 5 | Memory | 0 to 215,040 MB (210 GB), in steps of 256 MB |
| 6 to 8 | Disk | 0 to 24,388 GB |
| 9 and 10 | Month in which the warranty ends | January 2010 to December 2079 |
| 11 to 16 | Reed-Solomon checks | |

Each detail is a number with its highest digit first, and January 2010 is month 1. The checks make
the sum of `digit * position^(3k)` over positions 1 to 16 a multiple of 29, for each k from 0 to 5.

Details outside those ranges are refused, and never rounded. There's no month 0, so a code whose
ninth and tenth characters are both 0, such as a row of zeros, is *never issued*.

## How a code is read

Case and spaces are ignored. A *sign* is one of six characters: the hyphen `-`, the comma `,`, the
full stop `.`, the slash `/`, the en dash `–` (U+2013) and the em dash `—` (U+2014). With 16 or more
other characters, signs are ignored too. There can be any number of them, anywhere, and like spaces
they don't count toward a code's length. With fewer, see "Signs in a code that's short". A repair's
position never counts the spaces or signs between characters.

These look-alikes are the same character, and aren't reported as repairs: `0 O`, `1 I L`, `2 Z`,
`5 S`, `8 B` and `V U`. A `?` stands for one unreadable place. Any other character, such as `#` or
`:`, counts as a wrong one. So does a byte that isn't valid UTF-8, or a UTF-8 character that's cut
short, however many of its bytes are left.

A code that comes to 16 characters is read like this:

| Question marks | No wrong character | One wrong | Two wrong |
|-|-|-|-|
| None | Exact | Repaired | Refused |
| One to three | Repaired | Repaired | Refused |
| Four | Repaired | Refused | Refused |
| More | Refused | Refused | Refused |

Three or more wrong characters can pass for another computer's code. Beside three question marks,
that happens about once in 70 times, which is why repairs are to be confirmed.

## A code that's short or long

A *run* is one or more characters in a row. With 13 to 15 characters, one run is taken to have been
left out. With 17 to 20, one is taken to be extra, and extras can be anything. The run can be
anywhere, and spacing is never a hint of where. A space in place of a character is a character left
out.

Question marks are filled in too, but no wrong character is corrected. All the question marks typed,
even extra ones, and the characters left out may come to three at most. So don't pad a short code
with question marks: in the wrong place, they can give another computer's details.

A code fits if such a run gives it, unless it's one that's never issued.

| Codes that fit | Result |
|-|-|
| One | Repaired, to be confirmed |
| More than one | Refused as `several_fit` |
| None, or a limit is passed | Refused as `wrong_length` |

Each repair says what the damage was, where it is and which character belongs there.

| A repair's `damage` | Its `position` | Its `character` |
|-|-|-|
| `left_out`, `unreadable` or `wrong` | On the sticker, from 1 to 16 | The one that belongs there |
| `extra` | Among the characters typed, from 1 to 20 | None, which is a zero byte |

Repairs are listed from left to right. If the code fits with the run in several places, the one with
the fewest repairs is taken, and then the earliest.

**A run together with some other slip can't always be caught.** How often it passes for another
computer's code depends on how many places are unknown. hosts/c/measure_runs.c measured this on
random codes, where the other slip was a wrong character, a swapped pair or a second run.

| Question marks, plus characters short of 16 | Passes for another computer's |
|-|-|
| None or one | 2 times in 4 million tries |
| Two | About once in 90,000 |
| Three | About once in 3,000, or once in 2,600 for a second run |

If two runs bring the code back to 16 characters, it's read as any other code of 16. With one run
and no other slip, more than one code fits about once in 4,000 times if three places are unknown,
and hardly ever otherwise.

## Signs in a code that's short

A sign may itself be a slip, such as a `/` for a `7`, and a text can't always show whether it is. So
one with fewer than 16 other characters is read in two steps.

**A. The text as it stands.** If it has 19 characters, counting signs, and the 5th, 10th and 15th
are hyphens, those three are set aside. Step A applies if it then has just 16 characters, counting
signs, has at most three question marks, and is within two wrong characters of a computer's code.
Each sign is one of those wrong characters, as a `#` would be. One is repaired, and two are too many
mistakes.

**B. Any other text** is answered as it would be with all its signs removed. But a repair becomes a
refusal for its length, not counting signs, if the signs *cast doubt* on it. They do if keeping some
where they were typed, and dropping the rest, leaves 16 characters that are:
- a different computer's code with at most two wrong characters, counting the kept signs; or
- the same code, with two signs in place of two characters.

| Text | Step | Result |
|-|-|-|
| `16X1 30J7 /MG2 3XRH` or `16X1-30J7-/MG2-3XRH` | A | Character 9 was wrong |
| `16X1 3..7 7MG2 3XRH` | A | Too many mistakes |
| `16X1 3J7 7MG2 3XRH.` or `16X1 3-J7 7MG2 3XRH.` | B | Character 6 was left out |
| `16X1, 30J7, CMG?, 3XR/` | B | Refused for a length of 15 |
| `- 16X1 3--7 7MG2 3XRH` | B | Refused for a length of 14 |

This rule has four limits:
- **One character left out and one stray sign can fall under step A.** The code is then sometimes
  refused, as `16X1 30J7 7MG2 3XH.` is, or the sign is reported as a repair. Rarely, another
  computer's code is offered. In random trials that was about 1 in 1,000 beside three question
  marks, and at most 1 in 25,000 beside fewer.
- **In step B, a sign in place of a character is a character left out,** so only two question marks
  may stand beside it.
- **Step B refuses some codes that would be repaired without their signs.** For one character left
  out beside two question marks, it's up to about 1 in 30 with three or four signs. With a sign in
  every gap, it's 1 in 9.
- **In step B, a sign and another wrong character are repaired** if they also read as the same code
  with one character left out.

## What's proved

These hold for every computer and every input, apart from the gaps under "Where the proofs stop".
The laws are in proved.stet, under the numbers of the rules in NOTES.md, and on `encode` and
`decode` themselves.

When a code is made:
- All details in the ranges above get a code, no others do, and the code gives them back exactly.
  If some don't fit, the first of those is named.
- Every code has the alphabet, layout and checks above, and any sticker that has them gives its
  details. So a change to the library can't alter what a printed sticker means and still be proved.

When any code is read:
- A copy with all 16 characters right is exact, whatever signs are added. Nothing else is called
  exact.
- Case, spaces and the look-alikes never change the result.
- Outside step A, a text gets just the answer that it would without its signs, unless they cast
  doubt on a repair. Then it's refused for its length.
- Step A applies, or signs cast doubt, only if a text has 14 or 15 other characters.
- Outside step A, one or two wrong characters never give another computer's details, whatever signs
  are added anywhere. The wrong characters can be signs too.
- Neither call panics or hangs.

When a code's groups are joined by spaces, nothing or three hyphens, and nothing is added:
- Any one wrong character is corrected beside up to three question marks, and any two are refused.
  They can be anything but spaces.

When a code has 16 characters without its signs, or with them in step A:
- One wrong character is corrected and question marks are filled in, up to four repairs in all. It's
  never repaired further than that.
- Two wrong characters are refused, however many question marks there are.
- The repairs list just the places that differ, each with its position and the right character.
- It's refused for its question marks just when it has more than four. The other refusals in its
  table are for too many mistakes. It's never refused for its length, or because several codes fit.

When a code is short or long, outside step A:
- If its only slip besides question marks is one run, however long, it never gives another
  computer's details, whatever signs are added.
- Within the limits above, it then gives its own, unless more than one computer's code fits, or its
  signs cast doubt on the repair.
- It's repaired only to a code that fits, and only within those limits.
- Making the listed repairs to what was typed, in their order, gives just the code that's shown.
- It's refused only for its length, which is reported rightly, or because more than one code fits.
  That's only said if two computers' codes do fit.

## Where the proofs stop

Each of these slips can give another computer's details, as a repair to be confirmed.
- **A slip and a stray sign that together fall under step A.** `TV4V TEGF ?01? Y7Y.` is one
  computer's code with a character left out and a closing full stop. It's also another's with its
  last character wrong, and that's the one that's offered.
- **More slips than the rules above cover:** three or more wrong characters, a run beside another
  slip, or one character left out and another added, which can shift many places.

The proofs also rest on these:
- The laws describe a sticker by src/sticker_format.stet, and count what's typed by
  src/typed_text.stet. Neither uses any of the library's code. That they say what this page says is
  for a reader to check, and an edit to either changes what's proved. The same goes for the
  definitions of steps A and B at the end of proved.stet.
- What UTF-8, a space and upper case are comes from Stet's standard library, which is trusted, as
  is the compiler.
- Running out of memory would abort the program. `decode` takes about 8 bytes for each byte that
  it's given, so a caller that reads from a file or a network should limit the size.

## What's only tested

- Twenty-nine fixed stickers, with every character in every place, keep their meaning. They were
  worked out apart from the library, and would catch a change made to both the code and its
  description.
- A code that's never issued is refused for that reason.
- A run's repairs are listed from left to right. Of several places for the run, the one with
  the fewest repairs and then the earliest is taken. These are compared with a plain model.
- An invalid byte, or a UTF-8 character that's cut short, counts as one character.
- Forty sample codes are refused when shifted, backward or with their first two groups swapped.
- The C interface and the sticker program work as described. test/hosts.sh runs both. Through the
  built library, it tries every one or two wrong characters of one code, every run of up to four
  left out of it, and some runs added in every place. It reads codes of 14 to 16 characters among
  10 MB of signs. It checks that no memory leaks, that the kinds of repair and refusal keep their
  numbers, that only a yes confirms a repair and that lost output is reported.

## Changing the library

Read NOTES.md first, for the rules that have to stay true. equipcode.stet has `encode` and `decode`,
and src/ has the modules that they call. The steps that prove the laws are in src/proofs/. After a
change, both of these commands have to pass.

    stet prove --thorough
    stet test --thorough --scripts
