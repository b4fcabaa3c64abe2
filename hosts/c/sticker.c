// A small caller of the library: makes the code for a sticker, or reads one that was phoned in.
#include <errno.h>
#include <inttypes.h>
#include <stdio.h>
#include <stdlib.h>
#include <string.h>
#include <strings.h>

#include "equipcode.h"

enum { DONE = 0, REFUSED = 1, BAD_USAGE = 2, OUTPUT_LOST = 3 };

static int usage(void) {
  fputs("usage: sticker make BATCH MEMORY_MB DISK_GB YEAR MONTH\n"
        "       sticker read 'CODE'\n", stderr);
  return BAD_USAGE;
}

// Ends the program if anything that it printed was lost, as on a full disk.
static void flush_or_exit(void) {
  if (fflush(stdout) == 0 && !ferror(stdout)) return;
  fputs("The output couldn't be written.\n", stderr);
  exit(OUTPUT_LOST);
}

static bool parse_number(const char *text, int64_t *number) {
  char *end;
  errno = 0;
  *number = strtoll(text, &end, 10);
  return errno == 0 && end != text && *end == '\0';
}

static int make_code(char **numbers) {
  static const char *const rules[] = {
    [equipcode_BadDetail_batch] = "The batch must be from 0 to 24388.",
    [equipcode_BadDetail_memory] = "The memory must be a multiple of 256 MB, from 0 to 215040.",
    [equipcode_BadDetail_disk] = "The disk must be from 0 to 24388 GB.",
    [equipcode_BadDetail_warranty_year] = "The year must be from 2010 to 2079.",
    [equipcode_BadDetail_warranty_month] = "The month must be from 1 to 12.",
  };

  equipcode_Details computer;
  if (!parse_number(numbers[0], &computer.batch) ||
      !parse_number(numbers[1], &computer.memory_mb) ||
      !parse_number(numbers[2], &computer.disk_gb) ||
      !parse_number(numbers[3], &computer.warranty_year) ||
      !parse_number(numbers[4], &computer.warranty_month)) {
    return usage();
  }

  equipcode_CodeOrBadDetail made = equipcode_encode(&computer);
  if (made.kind == equipcode_CodeOrBadDetail_failed) {
    fprintf(stderr, "%s\n", rules[made.failed]);
    return REFUSED;
  }

  puts((const char *)made.ok.text.data);
  return DONE;
}

static void show_details(const equipcode_Details *computer) {
  printf("Batch %" PRId64 ", %" PRId64 " MB of memory, %" PRId64 " GB disk, "
         "warranty until %" PRId64 "-%02" PRId64 "\n",
         computer->batch, computer->memory_mb, computer->disk_gb,
         computer->warranty_year, computer->warranty_month);
}

static void explain_refusal(equipcode_Refusal refusal) {
  switch (refusal.kind) {
    case equipcode_Refusal_wrong_length:
      fprintf(stderr, "A code has 16 characters, and this has %" PRId64 ". "
              "Ask for the code again, with a ? just where a character can't be read.\n",
              refusal.wrong_length);
      break;
    case equipcode_Refusal_too_many_unreadable:
      fputs("No more than four characters can be unreadable.\n", stderr);
      break;
    case equipcode_Refusal_too_many_mistakes:
      fputs("There are too many mistakes to repair. Ask for the code again.\n", stderr);
      break;
    case equipcode_Refusal_never_issued:
      fputs("No computer has this code.\n", stderr);
      break;
    case equipcode_Refusal_several_fit:
      fputs("More than one code fits. Ask for the code again.\n", stderr);
      break;
  }
}

// Returns whether the next line is just "y" or "yes". Its first letter isn't enough, since someone
// may answer with a code, which can begin with Y.
static bool read_yes(void) {
  char *line = NULL, word[sizeof "yes"], extra;
  size_t capacity = 0;
  bool is_one_word = getline(&line, &capacity, stdin) > 0 &&
                     sscanf(line, "%3s %c", word, &extra) == 1;
  free(line);
  return is_one_word && (strcasecmp(word, "y") == 0 || strcasecmp(word, "yes") == 0);
}

static void show_repair(equipcode_Repair repair) {
  static const char *const damages[] = {
    [equipcode_Damage_unreadable] = "unreadable",
    [equipcode_Damage_wrong] = "wrong",
    [equipcode_Damage_left_out] = "left out",
  };

  if (repair.damage == equipcode_Damage_extra) {
    printf("Character %" PRId64 " of what was typed is extra.\n", repair.position);
  } else {
    printf("Character %" PRId64 " was %s, and should be %c.\n", repair.position,
           damages[repair.damage], repair.character);
  }
}

// Shows the repairs, and returns whether the person at the keyboard accepts them.
static bool confirm_repairs(const equipcode_Repaired *repaired) {
  for (size_t i = 0; i < repaired->repairs.size; i++) show_repair(repaired->repairs.data[i]);
  printf("Could the sticker say %s? [y/N]\n", (const char *)repaired->code.text.data);
  flush_or_exit();
  return read_yes();
}

static int read_code(const char *typed) {
  equipcode_ReadingOrRefusal result =
      equipcode_decode((equipcode_Bytes){(const uint8_t *)typed, strlen(typed)});
  if (result.kind == equipcode_ReadingOrRefusal_failed) {
    explain_refusal(result.failed);
    return REFUSED;
  }

  int status = DONE;
  if (result.ok.kind == equipcode_Reading_exact) {
    show_details(&result.ok.exact);
  } else if (confirm_repairs(&result.ok.repaired)) {
    show_details(&result.ok.repaired.details);
  } else {
    fputs("The repairs weren't confirmed. Ask for the code again.\n", stderr);
    status = REFUSED;
  }

  equipcode_drop_Reading(&result.ok);
  return status;
}

static int run(int argc, char **argv) {
  if (argc == 7 && strcmp(argv[1], "make") == 0) return make_code(argv + 2);
  if (argc == 3 && strcmp(argv[1], "read") == 0) return read_code(argv[2]);
  return usage();
}

int main(int argc, char **argv) {
  int status = run(argc, argv);
  flush_or_exit();
  return status;
}
