// Tests the built library as the workshop program calls it, on far more slips than the Stet tests.
#include <stdio.h>
#include <stdlib.h>
#include <string.h>

#include "equipcode.h"

enum { PLACES = 16, MAX_REPAIRS = 4, HUGE_SIZE = 10 * 1000 * 1000 };

// The workshop program relies on these numbers.
_Static_assert(equipcode_Damage_unreadable == 0 && equipcode_Damage_wrong == 1 &&
               equipcode_Damage_left_out == 2 && equipcode_Damage_extra == 3, "kinds of repair");
_Static_assert(equipcode_Refusal_wrong_length == 0 && equipcode_Refusal_too_many_unreadable == 1 &&
               equipcode_Refusal_too_many_mistakes == 2 && equipcode_Refusal_never_issued == 3 &&
               equipcode_Refusal_several_fit == 4, "kinds of refusal");

// Every character of the alphabet, one that's outside it, and two signs.
static const char typeable[] = "0123456789ACDEFGHJKMNPQRTVWXY#-.";

static const equipcode_Details laptop = {
  .batch = 1042, .memory_mb = 8192, .disk_gb = 500, .warranty_year = 2028, .warranty_month = 6,
};
static const char laptop_code[] = "16X130J77MG23XRH";

static void expect(bool is_true, const char *what, const char *typed) {
  if (is_true) return;
  printf("FAILED: %s, for %s\n", what, typed);
  exit(1);
}

static equipcode_ReadingOrRefusal decode(const char *typed, size_t size) {
  return equipcode_decode((equipcode_Bytes){(const uint8_t *)typed, size});
}

static bool is_laptop(const equipcode_Details *details) {
  return memcmp(details, &laptop, sizeof laptop) == 0;
}

static void expect_wrong_length(equipcode_ReadingOrRefusal result, int64_t length,
                                const char *typed) {
  expect(result.kind == equipcode_ReadingOrRefusal_failed &&
         result.failed.kind == equipcode_Refusal_wrong_length, "refused for its length", typed);
  expect(result.failed.wrong_length == length, "the length", typed);
}

static void expect_laptop_exact(equipcode_ReadingOrRefusal result, const char *typed) {
  expect(result.kind == equipcode_ReadingOrRefusal_ok &&
         result.ok.kind == equipcode_Reading_exact, "reported as exact", typed);
  expect(is_laptop(&result.ok.exact), "the details", typed);
}

// Frees the result too.
static void expect_laptop_repaired(equipcode_ReadingOrRefusal result, size_t repairs,
                                   const char *typed) {
  expect(result.kind == equipcode_ReadingOrRefusal_ok &&
         result.ok.kind == equipcode_Reading_repaired, "reported as repaired", typed);
  expect(is_laptop(&result.ok.repaired.details), "the details", typed);
  expect(result.ok.repaired.repairs.size == repairs, "the number of repairs", typed);
  equipcode_drop_Reading(&result.ok);
}

// Works out what a damaged copy of the laptop's code should give, just by comparing the two.
static void check_copy(const char *typed) {
  size_t unreadable = 0, wrong = 0, signs = 0;
  for (int i = 0; i < PLACES; i++) {
    if (typed[i] == '?') unreadable++;
    else if (typed[i] != laptop_code[i]) wrong++;
    if (typed[i] == '-' || typed[i] == '.') signs++;
  }

  equipcode_ReadingOrRefusal result = decode(typed, PLACES);
  bool is_refused = result.kind == equipcode_ReadingOrRefusal_failed;
  expect(is_refused == (wrong > 1 || unreadable + wrong > MAX_REPAIRS), "what's refused", typed);
  if (signs > 0 && unreadable >= MAX_REPAIRS) {
    expect_wrong_length(result, PLACES - (int)signs, typed);
  } else if (is_refused) {
    int reason = unreadable > MAX_REPAIRS ? equipcode_Refusal_too_many_unreadable
                                          : equipcode_Refusal_too_many_mistakes;
    expect(result.failed.kind == reason, "the reason", typed);
  } else if (unreadable + wrong == 0) {
    expect_laptop_exact(result, typed);
  } else {
    const equipcode_Repaired *repaired = &result.ok.repaired;
    expect(result.ok.kind == equipcode_Reading_repaired, "reported as repaired", typed);
    expect(is_laptop(&repaired->details), "the details", typed);
    expect(strcmp((const char *)repaired->code.text.data, "16X1 30J7 7MG2 3XRH") == 0,
           "the code as it should read", typed);
    expect(repaired->repairs.size == unreadable + wrong, "the number of repairs", typed);

    const equipcode_Repair *next = repaired->repairs.data;
    for (int i = 0; i < PLACES; i++) {
      if (typed[i] == laptop_code[i]) continue;
      expect(next->position == i + 1 && next->character == laptop_code[i], "a repair", typed);
      expect((next->damage == equipcode_Damage_unreadable) == (typed[i] == '?'), "its kind", typed);
      next++;
    }
  }

  if (!is_refused) equipcode_drop_Reading(&result.ok);
}

// Checks `typed`, and every way to get up to `slips` more of its characters wrong from `start` on.
static void check_slips(char *typed, int start, int slips) {
  check_copy(typed);
  if (slips == 0) return;

  for (int i = start; i < PLACES; i++) {
    if (typed[i] == '?') continue;
    for (const char *slip = typeable; *slip; slip++) {
      if (*slip == laptop_code[i]) continue;
      typed[i] = *slip;
      check_slips(typed, i + 1, slips - 1);
    }
    typed[i] = laptop_code[i];
  }
}

// The bits of `unreadable` are the places that get a question mark.
static void check_damage(unsigned unreadable, int slips) {
  char typed[PLACES + 1] = "";
  for (int i = 0; i < PLACES; i++) typed[i] = unreadable >> i & 1 ? '?' : laptop_code[i];
  check_slips(typed, 0, slips);
}

// A terminal that isn't set to UTF-8 can send any byte. Two side by side may be read as a single
// character, and still have to be refused. If they're read as a space, both were left out.
static void check_high_bytes(void) {
  for (int i = 0; i < PLACES; i++) {
    for (int first = 0x80; first <= 0xff; first++) {
      char typed[PLACES + 1];
      strcpy(typed, laptop_code);
      typed[i] = (char)first;
      check_copy(typed);

      for (int second = 0x80; second <= 0xff && i + 1 < PLACES; second++) {
        typed[i + 1] = (char)second;
        equipcode_ReadingOrRefusal result = decode(typed, PLACES);
        if (first == 0xc2 && (second == 0x85 || second == 0xa0)) {
          expect_laptop_repaired(result, 2, typed);
        } else {
          expect(result.kind == equipcode_ReadingOrRefusal_failed, "refused", typed);
        }
      }
    }
  }
}

// Makes the repairs from left to right, as a person would, and expects the laptop's code.
static void expect_repairs_mend(const char *typed, equipcode_RepairList repairs) {
  char text[32];
  strcpy(text, typed);
  int removed = 0;
  for (size_t i = 0; i < repairs.size; i++) {
    equipcode_Repair repair = repairs.data[i];
    char *at = text + repair.position - 1;
    if (repair.damage == equipcode_Damage_extra) {
      expect(repair.character == 0, "no character", typed);
      at -= removed++;
      memmove(at, at + 1, strlen(at));
      continue;
    }

    if (repair.damage == equipcode_Damage_left_out) memmove(at + 1, at, strlen(at) + 1);
    else expect(repair.damage == equipcode_Damage_unreadable && *at == '?', "its kind", typed);
    *at = (char)repair.character;
  }

  expect(strcmp(text, laptop_code) == 0, "the repairs give the code", typed);
}

// Checks the laptop's code with `missing` characters left out at `start`, or `extras` added there.
// The bits of `unreadable` are the places on the sticker that get a question mark.
static void check_run(unsigned unreadable, int start, int missing, const char *extras) {
  char copied[PLACES + 1] = "", typed[32];
  for (int i = 0; i < PLACES; i++) copied[i] = unreadable >> i & 1 ? '?' : laptop_code[i];
  int size = snprintf(typed, sizeof typed, "%.*s%s%s", start, copied, extras,
                      copied + start + missing);
  int unknown = missing;
  for (int i = 0; i < size; i++) unknown += typed[i] == '?';

  equipcode_ReadingOrRefusal result = decode(typed, size);
  if (size > 20 || unknown > 3) {
    expect_wrong_length(result, size, typed);
  } else if (result.kind == equipcode_ReadingOrRefusal_failed) {
    expect(result.failed.kind == equipcode_Refusal_several_fit, "the reason", typed);
  } else {
    expect(result.ok.kind == equipcode_Reading_repaired, "reported as repaired", typed);
    expect(is_laptop(&result.ok.repaired.details), "the details", typed);
    expect_repairs_mend(typed, result.ok.repaired.repairs);
    equipcode_drop_Reading(&result.ok);
  }
}

// Every run that's left out, and some that are added in every place, up to one past each limit.
static void check_runs(void) {
  static const char *const extras[] = {"7", "?", "#0", "J?7", "7MG2", "????", "16X13"};
  for (unsigned unreadable = 0; unreadable < 1u << PLACES; unreadable++) {
    if (__builtin_popcount(unreadable) > 4) continue;
    for (int start = 0; start <= PLACES; start++) {
      for (int missing = 1; missing <= 4 && start + missing <= PLACES; missing++) {
        check_run(unreadable, start, missing, "");
      }
      for (size_t i = 0; i < sizeof extras / sizeof *extras; i++) {
        check_run(unreadable, start, 0, extras[i]);
      }
    }
  }
}

static void check_null_text(void) { expect_wrong_length(decode(NULL, 0), 0, "nothing"); }

// Returns HUGE_SIZE bytes that repeat `pattern`, for the caller to free.
static char *huge_text(const char *pattern) {
  size_t period = strlen(pattern);
  char *text = malloc(HUGE_SIZE);
  for (size_t i = 0; i < HUGE_SIZE; i++) text[i] = pattern[i % period];
  return text;
}

static void check_huge_length(const char *pattern, int64_t length, const char *name) {
  char *text = huge_text(pattern);
  expect_wrong_length(decode(text, HUGE_SIZE), length, name);
  free(text);
}

static void check_code_among_spaces(void) {
  char *text = huge_text(" ");
  memcpy(text + HUGE_SIZE / 2, laptop_code, PLACES);
  expect_laptop_exact(decode(text, HUGE_SIZE), "a code in 10 MB of spaces");
  free(text);
}

static void check_short_code_among_spaces(void) {
  char *text = huge_text(" ");
  memcpy(text + HUGE_SIZE / 2, laptop_code + 1, PLACES - 1);
  expect_laptop_repaired(decode(text, HUGE_SIZE), 1, "a short code in 10 MB of spaces");
  free(text);
}

static void check_code_among_signs(void) {
  char *text = huge_text(",./–— ");
  for (int i = 0; i < PLACES; i++) text[HUGE_SIZE / PLACES * i] = laptop_code[i];
  expect_laptop_exact(decode(text, HUGE_SIZE), "a code spread through 10 MB of signs");
  free(text);
}

// Reads the first `count` characters of the laptop's code, with signs before and after each.
static equipcode_ReadingOrRefusal decode_short_among_signs(int count) {
  char *text = huge_text("-,./");
  for (int i = 0; i < count; i++) text[HUGE_SIZE / PLACES * (i + 1)] = laptop_code[i];
  equipcode_ReadingOrRefusal result = decode(text, HUGE_SIZE);
  free(text);
  return result;
}

// Signs in every gap can be kept in more ways than could ever be tried one at a time.
static void check_short_code_among_signs(void) {
  expect_wrong_length(decode_short_among_signs(14), 14, "14 characters in 10 MB of signs");
  expect_laptop_repaired(decode_short_among_signs(15), 1, "15 characters in 10 MB of signs");
}

static void check_lowest_year(void) {
  equipcode_Details absurd = laptop;
  absurd.warranty_year = INT64_MIN;
  expect(equipcode_encode(&absurd).kind == equipcode_CodeOrBadDetail_failed, "refused", "a year");
}

// Counts the library's blocks, since a leak would in time crash a program that's left running.
static long blocks_made, blocks_freed;

static void *allocate(size_t size) {
  blocks_made++;
  return malloc(size);
}

static void *allocate_zeros(size_t size) {
  blocks_made++;
  return calloc(1, size);
}

static void *resize(void *block, size_t size) {
  if (block == NULL) blocks_made++;
  return realloc(block, size);
}

static void release(void *block) {
  if (block != NULL) blocks_freed++;
  free(block);
}

int main(void) {
  static const equipcode_Allocator counting = {
    .allocate = allocate, .allocate_zeros = allocate_zeros, .resize = resize, .release = release,
  };
  equipcode_use_allocator(&counting);

  expect(equipcode_encode(&laptop).kind == equipcode_CodeOrBadDetail_ok, "a code", "the laptop");
  check_lowest_year();
  check_null_text();
  check_huge_length("7", HUGE_SIZE, "10 MB of sevens");
  check_huge_length(",./–— ", 0, "10 MB of signs");
  check_code_among_spaces();
  check_short_code_among_spaces();
  check_code_among_signs();
  check_short_code_among_signs();
  check_high_bytes();
  check_runs();

  // Every one or two wrong characters: alone, beside three question marks, and beside a lost group.
  check_damage(0, 2);
  check_damage(0x8081, 2);
  check_damage(0x00f0, 2);

  // Every set of question marks, and beside each set of up to two, every one wrong character.
  for (unsigned unreadable = 0; unreadable < 1u << PLACES; unreadable++) {
    check_damage(unreadable, __builtin_popcount(unreadable) <= 2 ? 1 : 0);
  }

  expect(blocks_made > 0 && blocks_freed == blocks_made, "nothing leaked", "all of those calls");
}
