// The batch job, for tests in which a file changes at an exact point. It runs the shell command in
// CHANGE once it has asked for CHANGE_AFTER lines, counting both files and the end of each.
#undef NDEBUG
#include <assert.h>
#include <stdio.h>
#include <stdlib.h>

static ssize_t getline_changing(char **line, size_t *capacity, FILE *file) {
  static int calls;
  if (calls++ == atoi(getenv("CHANGE_AFTER"))) assert(system(getenv("CHANGE")) == 0);
  return getline(line, capacity, file);
}

#define getline getline_changing
#include "batch.c"
