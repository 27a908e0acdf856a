/* This is the routine that's being replaced, so its faults are kept on purpose: it picks a unit
   first and rounds afterwards, and never carries. That's where "1024 KB" and "1 hour 60 minutes"
   come from. */
#include "friendly.h"

#include <inttypes.h>
#include <stdio.h>

#define COUNT(array) (sizeof(array) / sizeof((array)[0]))

static const struct friendly_unit size_units[] = {
    {"B", "B", 1},
    {"KB", "KB", INT64_C(1) << 10},
    {"MB", "MB", INT64_C(1) << 20},
    {"GB", "GB", INT64_C(1) << 30},
    {"TB", "TB", INT64_C(1) << 40},
    {"PB", "PB", INT64_C(1) << 50},
    {"EB", "EB", INT64_C(1) << 60},
};

static const struct friendly_unit duration_units[] = {
    {"second", "seconds", 1},
    {"minute", "minutes", 60},
    {"hour", "hours", 3600},
    {"day", "days", 86400},
    {"week", "weeks", 7 * 86400},
    {"year", "years", 365 * 86400},
};

const struct friendly_unit *friendly_units(enum friendly_kind kind, size_t *count) {
  *count = kind == FRIENDLY_SIZE ? COUNT(size_units) : COUNT(duration_units);
  return kind == FRIENDLY_SIZE ? size_units : duration_units;
}

int friendly_words(const struct friendly_part *parts, size_t count, char *out, size_t room) {
  size_t used = 0;
  for (size_t i = 0; i < count; i++) {
    const char *word = parts[i].count == 1 ? parts[i].unit->singular : parts[i].unit->plural;
    int length =
        snprintf(out + used, room - used, "%s%" PRId64 " %s", i ? " " : "", parts[i].count, word);
    if (length < 0 || (size_t)length >= room - used) return -1;
    used += (size_t)length;
  }
  return count ? 0 : -1;
}

/* Divides to the nearest whole number, with halves going up. */
static int64_t nearest(int64_t value, int64_t size) {
  int64_t rest = value % size;
  return value / size + (rest >= size - rest);
}

int friendly_label(enum friendly_kind kind, int64_t value, char *out, size_t room) {
  if (value < 0) return -1;

  size_t count;
  const struct friendly_unit *smallest = friendly_units(kind, &count);
  const struct friendly_unit *unit = smallest + count - 1;
  while (unit > smallest && value < unit->size) unit--;

  if (kind == FRIENDLY_SIZE || unit == smallest) {
    struct friendly_part only = {unit, nearest(value, unit->size)};
    return friendly_words(&only, 1, out, room);
  }

  /* A duration also shows what's left over, in the next unit down. */
  const struct friendly_unit *below = unit - 1;
  struct friendly_part parts[] = {
      {unit, value / unit->size},
      {below, nearest(value % unit->size, below->size)},
  };
  return friendly_words(parts, parts[1].count ? 2 : 1, out, room);
}
