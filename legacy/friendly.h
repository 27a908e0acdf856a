/* The dashboard's labels for sizes and durations, such as "3 MB" and "2 hours". */
#ifndef FRIENDLY_H
#define FRIENDLY_H

#include <stddef.h>
#include <stdint.h>

enum friendly_kind { FRIENDLY_SIZE, FRIENDLY_DURATION };

struct friendly_unit {
  const char *singular;
  const char *plural;
  int64_t size; /* in bytes or seconds */
};

/* The "2 hours" of "2 hours 5 minutes". */
struct friendly_part {
  const struct friendly_unit *unit;
  int64_t count;
};

/* Returns a kind's units, smallest first, and sets *count to how many there are. */
const struct friendly_unit *friendly_units(enum friendly_kind kind, size_t *count);

/* Writes the parts in words. Returns 0, or -1 if there are none or they don't fit in `out`. */
int friendly_words(const struct friendly_part *parts, size_t count, char *out, size_t room);

/* Writes the label for a number of bytes or seconds. Returns 0, or -1 if the value is negative or
   its label doesn't fit in `out`. */
int friendly_label(enum friendly_kind kind, int64_t value, char *out, size_t room);

#endif
