#!/bin/sh
# Builds the library for C, and tests it through its callers. It runs in the package's folder.
set -eu

out=dist/test
stet build --lib c equipcode.stet -o $out

compile() {
  cc -O2 -Wall -Wextra -Werror -iquote $out hosts/c/$1.c $out/libequipcode.a -o $out/$1
}

compile sticker
sh hosts/c/test_sticker.sh $out/sticker

compile test_library
$out/test_library

compile measure_runs
