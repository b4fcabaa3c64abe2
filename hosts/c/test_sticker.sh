#!/bin/sh
# Tests the sticker program, whose path is the argument.
set -eu

sticker=$1
answer=

# Takes the exit status and the output that are expected, and then the program's arguments.
check() {
  expected="$1: $2"
  shift 2
  status=0
  output=$(printf '%s' "$answer" | "$sticker" "$@" 2>&1) || status=$?
  if [ "$status: $output" != "$expected" ]; then
    printf 'sticker %s, answering "%s"\n' "$*" "$answer"
    printf 'expected %s\nbut got  %s\n' "$expected" "$status: $output"
    exit 1
  fi

  # Any case that prints something has to fail when that's lost.
  if [ -n "$(printf '%s' "$answer" | "$sticker" "$@" 2>/dev/null)" ]; then
    check_lost_output "$@"
  fi
}

# Takes the program's arguments, and runs it with an output that can't be written.
check_lost_output() {
  status=0
  errors=$(printf '%s' "$answer" | "$sticker" "$@" 2>&1 >&-) || status=$?
  if [ "$status: $errors" != "3: The output couldn't be written." ]; then
    printf 'sticker %s lost its output, but gave %s\n' "$*" "$status: $errors"
    exit 1
  fi
}

check 0 '16X1 30J7 7MG2 3XRH' make 1042 8192 500 2028 6
check 1 'The batch must be from 0 to 24388.' make 24389 8192 500 2028 6
check 1 'The memory must be a multiple of 256 MB, from 0 to 215040.' make 1042 8 500 2028 6
check 1 'The disk must be from 0 to 24388 GB.' make 1042 8192 -1 2028 6
check 1 'The year must be from 2010 to 2079.' make 1042 8192 500 28 6
check 1 'The month must be from 1 to 12.' make 1042 8192 500 2028 13

usage="usage: sticker make BATCH MEMORY_MB DISK_GB YEAR MONTH
       sticker read 'CODE'"
check 2 "$usage"
check 2 "$usage" make 1042 8192 500 2028
check 2 "$usage" make '' 8192 500 2028 6
check 2 "$usage" read
check 2 "$usage" read 16X1 30J7 7MG2 3XRH
check 2 "$usage" make 1042 8GB 500 2028 6
check 2 "$usage" make 99999999999999999999 8192 500 2028 6

laptop='Batch 1042, 8192 MB of memory, 500 GB disk, warranty until 2028-06'
check 0 "$laptop" read 'l6xi 3oj7 7mgz 3xrh'
check 0 "$laptop" read '16X1, 30J7 – 7MG2—3X/RH.'

again="Ask for the code again, with a ? just where a character can't be read."
check 1 "A code has 16 characters, and this has 4. $again" read 16X1
check 1 "A code has 16 characters, and this has 12. $again" read '16X1 30J7 3XRH'
check 1 "A code has 16 characters, and this has 12. $again" read '16X1, 30J7, 3XRH.'
check 1 'There are too many mistakes to repair. Ask for the code again.' read '16X1 3..7 7MG2 3XRH'
check 1 'There are too many mistakes to repair. Ask for the code again.' read '16X1 3--7 7MG2 3XRH'
check 1 'More than one code fits. Ask for the code again.' read '0D32 60J7 85A9 E'
check 1 'No more than four characters can be unreadable.' read '16X1 ???? ?MG2 3XRH'
check 1 'There are too many mistakes to repair. Ask for the code again.' read '61X1 30J7 7MG2 3XRH'
check 1 'No computer has this code.' read '0000 0000 0000 0000'

# Repaired details are shown only after a yes.
question='Character 3 was unreadable, and should be X.
Character 10 was wrong, and should be M.
Could the sticker say 16X1 30J7 7MG2 3XRH? [y/N]'
for answer in y Y yes YES Yes 'yes ' "$(printf 'y\r')"; do
  check 0 "$question
$laptop" read '16?1 30J7 7NG2 3XRH'
done

just_enter='
'
for answer in n N no maybe "$just_enter" ''; do
  check 1 "$question
The repairs weren't confirmed. Ask for the code again." read '16?1 30J7 7NG2 3XRH'
done

# The whole line has to be a yes, so nothing that's added to one leaves it a yes.
far=$(printf '%300s' '')
for yes in y Y yes; do
  for extra in 0 9 A x Y '?' '#' é no; do
    for answer in "$yes$extra" "$yes $extra" "$yes$far$extra" "$extra$yes" "$extra $yes"; do
      check 1 "$question
The repairs weren't confirmed. Ask for the code again." read '16?1 30J7 7NG2 3XRH'
    done
  done
done

# Someone who doubts a repair may type the code again, and a code can begin with Y.
answer='Y258 CFJN RWKM NCPX'
check 1 "Character 16 was unreadable, and should be K.
Could the sticker say Y258 CFJN RWKM NCPK? [y/N]
The repairs weren't confirmed. Ask for the code again." read 'Y258 CFJN RWKM NCP?'

# A short or long code has to be confirmed in the same way.
check_repairs() {
  question="$2
Could the sticker say 16X1 30J7 7MG2 3XRH? [y/N]"
  answer=y
  check 0 "$question
$laptop" read "$1"
  answer=n
  check 1 "$question
The repairs weren't confirmed. Ask for the code again." read "$1"
}

check_repairs '16X1 3J7 7MG2 3XRH' 'Character 6 was left out, and should be 0.'
check_repairs '16X1 30J7 77MG2 3XRH' 'Character 8 of what was typed is extra.'
check_repairs '16X1/30J7/77MG2/3XRH' 'Character 8 of what was typed is extra.'
check_repairs '16X1 30J7 7M??2 3XRH' 'Character 11 of what was typed is extra.
Character 11 was unreadable, and should be G.'
