// The glue between legacy.stet and the old module. It aborts only where Stet's side has a bug.
// files: legacy
// cc: -Ilegacy legacy/friendly.c
#include <stdlib.h>
#include <string.h>
#include "friendly.h"
#include "stet.h"

// A part is at most 19 digits, a word of 7 letters and two spaces.
#define PART_ROOM 32

static enum friendly_kind to_friendly(Kind kind) {
  return kind == Kind_size ? FRIENDLY_SIZE : FRIENDLY_DURATION;
}

static const struct friendly_unit *find_unit(Kind kind, Text name) {
  size_t count;
  const struct friendly_unit *units = friendly_units(to_friendly(kind), &count);
  for (size_t i = 0; i < count; i++) {
    const char *word = units[i].singular;
    if (strlen(word) == name.size && memcmp(word, name.data, name.size) == 0) return &units[i];
  }
  abort();
}

static Text legacy_label(Kind kind, int64_t value) {
  char label[2 * PART_ROOM];
  if (friendly_label(to_friendly(kind), value, label, sizeof label) != 0) abort();
  return stet_string(label);
}

static UnitList legacy_units(Kind kind) {
  size_t count;
  const struct friendly_unit *units = friendly_units(to_friendly(kind), &count);
  UnitList list = {0};
  for (size_t i = 0; i < count; i++) {
    stet_push(&list, (Unit){.name = stet_string(units[i].singular), .size = units[i].size});
  }
  return list;
}

static Text legacy_words(Kind kind, PartList parts) {
  struct friendly_part *converted = stet_allocate(parts.size * sizeof *converted);
  for (size_t i = 0; i < parts.size; i++) {
    converted[i].unit = find_unit(kind, parts.data[i].unit.name);
    converted[i].count = parts.data[i].count;
  }

  size_t room = parts.size * PART_ROOM;
  char *words = stet_allocate(room);
  if (friendly_words(converted, parts.size, words, room) != 0) abort();
  return stet_string(words);
}

static Text legacy_plural(Kind kind, Unit unit) {
  return stet_string(find_unit(kind, unit.name)->plural);
}
