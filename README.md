# equipcode

Turns a donated computer's batch, memory, disk and warranty month into a code such as
`16X1 30J7 7MG2 3XRH`, for copying by hand or reading over the phone. Its check characters locate
and repair a slip. It's a library for a program in C.

## Try it

    stet release equipcode.stet --lib c -o out
    cc -O2 -iquote out hosts/c/sticker.c out/libequipcode.a -o out/sticker

```
$ out/sticker make 1042 8192 500 2028 6
16X1 30J7 7MG2 3XRH
$ out/sticker read 'l6?1 3oj7 7ng2 3xrh'
Character 3 was unreadable, and should be X.
Character 10 was wrong, and should be M.
Could the sticker say 16X1 30J7 7MG2 3XRH? [y/N]
y
Batch 1042, 8192 MB of memory, 500 GB disk, warranty until 2028-06
```

## Call it from C

```c
#include <stdio.h>
#include <string.h>
#include "equipcode.h"

int main(void) {
  equipcode_Details laptop = {
    .batch = 1042, .memory_mb = 8192, .disk_gb = 500, .warranty_year = 2028, .warranty_month = 6,
  };
  equipcode_CodeOrBadDetail made = equipcode_encode(&laptop);
  if (made.kind == equipcode_CodeOrBadDetail_failed) return 1;  // made.failed names the detail.
  puts((const char *)made.ok.text.data);

  const char *typed = "16X1 30J7 7NG2 3XRH";
  equipcode_ReadingOrRefusal read =
      equipcode_decode((equipcode_Bytes){(const uint8_t *)typed, strlen(typed)});
  if (read.kind == equipcode_ReadingOrRefusal_failed) return 1;  // read.failed says why.

  if (read.ok.kind == equipcode_Reading_exact) {
    printf("Batch %d\n", (int)read.ok.exact.batch);
  } else {
    // Have someone confirm read.ok.repaired.repairs before you use read.ok.repaired.details.
    printf("Did you mean %s?\n", (const char *)read.ok.repaired.code.text.data);
  }
  equipcode_drop_Reading(&read.ok);
}
```

Compile it as you would hosts/c/sticker.c, which is a complete caller. out/equipcode.h describes
each type. A reading is the only thing to free, and the library keeps no state.

## The code

A code has 16 characters from `0123456789ACDEFGHJKMNPQRTVWXY`, which are the digits of base 29.

| Characters | Hold | Range |
|-|-|-|
| 1 to 3 | Batch | 0 to 24,388 |
| 4 and 5 | Memory | 0 to 215,040 MB (210 GB), in steps of 256 MB |
| 6 to 8 | Disk | 0 to 24,388 GB |
| 9 and 10 | Month in which the warranty ends | January 2010 to December 2079 |
| 11 to 16 | Reed-Solomon checks | |

Each detail is a number with its highest digit first, and January 2010 is month 1. The checks make
the sum of `digit * position^(3k)` over positions 1 to 16 a multiple of 29, for each k from 0 to 5.

Details outside those ranges are refused, and never rounded.

When a code is read, case and spaces are ignored. These look-alikes are the same character, and
aren't reported as repairs: `0 O`, `1 I L`, `2 Z`, `5 S`, `8 B` and `V U`. A `?` stands for one
unreadable place. Any other character, such as `#`, counts as a wrong one. So does a byte that isn't
valid UTF-8, or a UTF-8 character that's cut short, however many of its bytes are left.

Hyphens are ignored too, unless the code is one character short without them. Then a hyphen counts
as a wrong character if it's the only one, as in `16X1 3-J7 7MG2 3XRH`, or the only one besides the
three that join the groups, as in `16X1-3-J7-7MG2-3XRH`.

| Question marks | No wrong character | One wrong | Two wrong |
|-|-|-|-|
| None | Exact | Repaired | Refused |
| One to three | Repaired | Repaired | Refused |
| Four | Repaired | Refused | Refused |
| More | Refused | Refused | Refused |

A code that doesn't come to 16 characters is refused for its length, as when a space is typed in
place of one. Three or more wrong characters can pass for another computer's code. Beside three
question marks, that happens about once in 70 times, which is why repairs are to be confirmed.

## What's proved

These hold for every computer and every input. The laws are in proved.stet, and on `encode` and
`decode` themselves.
- All details in the ranges above get a code, no others do, and the code gives them back exactly.
  If some don't fit, the first of those is named.
- Every code has the alphabet, layout and checks above, and any sticker that has them gives its
  details. So a change to the library can't alter what a printed sticker means and still be proved.
- In a copy with 16 characters, one wrong character is corrected and question marks are filled in,
  up to four repairs in all. The wrong one can be anything but a space. Nothing that's typed is ever
  repaired further than that.
- Two wrong characters are refused, however many question marks there are. So a code with at most
  two wrong characters never gives another computer's details.
- Case, spaces and the look-alikes never change the result. Nor do hyphens, unless the code has just
  15 other characters.
- A code is called exact when it's the code of the details returned, and only then. Otherwise the
  repairs list just the places that differ, each with its position and the right character.
- A code is refused for its length just when that isn't 16, and the length reported is right.
  Otherwise it's refused for its question marks just when it has more than four. The table's other
  refusals are for too many mistakes.
- Neither call panics or hangs.

## Where the proofs stop

- The laws describe a sticker by src/sticker_format.stet, and count what's typed by
  src/typed_text.stet. Neither uses any of the library's code. That they say what this page says is
  for a reader to check, and an edit to either changes what's proved.
- What UTF-8, a space and upper case are comes from Stet's standard library, which is trusted, as
  is the compiler.
- Three or more wrong characters aren't promised to be caught. Nor is a code in which one character
  is left out and another added, which can shift many places. A lone hyphen in a code that's one
  character short counts as an added one.
- Running out of memory would abort the program. `decode` takes about 15 bytes for each byte that
  it's given, so a caller that reads from a file or a network should limit the size.

## What's only tested

- That 29 fixed stickers, with every character in every place, keep their meaning. They were worked
  out apart from the library, and would catch a change made to both the code and its description.
- When a code is refused as never issued.
- How many characters invalid UTF-8 counts as.
- That 40 sample codes are refused when shifted, backward or with their first two groups swapped.
- The C interface and the sticker program. test/hosts.sh runs both. It tries every one or two wrong
  characters of one code through the built library, and checks that no memory leaks, that only a yes
  confirms a repair and that lost output is reported.
