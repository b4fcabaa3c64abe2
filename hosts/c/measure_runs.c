// Measures README.md's figures for how often a run beside another slip passes for another
// computer's code. It takes two minutes, so the tests only compile it.
#include <stdio.h>
#include <stdlib.h>
#include <string.h>

#include "equipcode.h"

enum { PLACES = 16, MAX_UNKNOWN = 3, TRIES = 5 * 1000 * 1000 };

typedef enum { NO_OTHER_SLIP, WRONG_CHARACTER, SWAPPED_PAIR, SECOND_RUN } Slip;

static const char alphabet[] = "0123456789ACDEFGHJKMNPQRTVWXY";

static int below(int limit) { return (int)(random() % limit); }

static char any_character(void) { return alphabet[below(sizeof alphabet - 1)]; }

// Leaves out one to three characters, or adds one to four.
static void make_run(char *typed) {
  int size = (int)strlen(typed), length = 1 + below(7);
  if (length <= 3) {
    char *start = typed + below(size - length + 1);
    memmove(start, start + length, strlen(start + length) + 1);
  } else {
    char *start = typed + below(size + 1);
    memmove(start + length - 3, start, strlen(start) + 1);
    for (int i = 0; i < length - 3; i++) start[i] = any_character();
  }
}

static void make_slip(char *typed, Slip slip) {
  int size = (int)strlen(typed);
  char *at = typed + below(slip == SWAPPED_PAIR ? size - 1 : size), was = *at;
  if (slip == WRONG_CHARACTER) {
    while (*at == was) *at = any_character();
  } else if (slip == SWAPPED_PAIR) {
    at[0] = at[1];
    at[1] = was;
  } else if (slip == SECOND_RUN) {
    make_run(typed);
  }
}

static void measure(Slip slip, const char *name) {
  // Each is counted by the question marks and the characters short of 16, together.
  long tried[MAX_UNKNOWN + 1] = {0}, misread[MAX_UNKNOWN + 1] = {0}, several[MAX_UNKNOWN + 1] = {0};
  for (int i = 0; i < TRIES; i++) {
    equipcode_Details computer = {.batch = below(24389), .memory_mb = 256 * below(841)};
    computer.disk_gb = below(24389);
    computer.warranty_year = 2010 + below(70);
    computer.warranty_month = 1 + below(12);
    equipcode_Code code = equipcode_encode(&computer).ok;
    char typed[32] = "";
    for (int place = 0; place < PLACES; place++) typed[place] = code.text.data[place + place / 4];

    make_run(typed);
    make_slip(typed, slip);
    int size = (int)strlen(typed), unknown = size < PLACES ? PLACES - size : 0;
    for (int count = below(MAX_UNKNOWN + 1); count > 0; count--) typed[below(size)] = '?';
    for (int at = 0; at < size; at++) unknown += typed[at] == '?';
    if (size == PLACES || size > 20 || unknown > MAX_UNKNOWN) continue;

    equipcode_ReadingOrRefusal result =
        equipcode_decode((equipcode_Bytes){(const uint8_t *)typed, size});
    tried[unknown]++;
    if (result.kind == equipcode_ReadingOrRefusal_failed) {
      several[unknown] += result.failed.kind == equipcode_Refusal_several_fit;
    } else {
      misread[unknown] += memcmp(&result.ok.repaired.details, &computer, sizeof computer) != 0;
      equipcode_drop_Reading(&result.ok);
    }
  }

  for (int unknown = 0; unknown <= MAX_UNKNOWN; unknown++) {
    printf("%s, %d unknown: of %ld, %ld gave another computer and %ld had more than one fit\n",
           name, unknown, tried[unknown], misread[unknown], several[unknown]);
  }
}

int main(void) {
  measure(NO_OTHER_SLIP, "No other slip");
  measure(WRONG_CHARACTER, "A wrong character");
  measure(SWAPPED_PAIR, "A swapped pair");
  measure(SECOND_RUN, "A second run");
}
