/* walk_old KIND FIRST LAST puts every value in the range to the old module, and prints each run of
   values that have one label. It calls the module directly, which is many times quicker than going
   through the program's sandbox. */
#include <inttypes.h>
#include <stdio.h>
#include <stdlib.h>
#include <string.h>
#include "friendly.h"

int main(int argc, char **argv) {
  if (argc != 4) return 2;
  enum friendly_kind kind = strcmp(argv[1], "size") == 0 ? FRIENDLY_SIZE : FRIENDLY_DURATION;
  int64_t first = strtoll(argv[2], NULL, 10), last = strtoll(argv[3], NULL, 10);

  char label[64], next[64];
  if (friendly_label(kind, first, label, sizeof label) != 0) return 1;
  for (int64_t value = first; value < last; value++) {
    if (friendly_label(kind, value + 1, next, sizeof next) != 0) return 1;
    if (strcmp(next, label) != 0) {
      printf("%" PRId64 "..%" PRId64 ": %s\n", first, value, label);
      first = value + 1;
      strcpy(label, next);
    }
  }
  printf("%" PRId64 "..%" PRId64 ": %s\n", first, last, label);
  return 0;
}
