// The batch job, for tests in which a small file named "failing" ends in a read error.
#undef NDEBUG
#include <assert.h>
#include <fcntl.h>
#include <stdio.h>
#include <string.h>
#include <unistd.h>

// Reading an empty pipe fails if it's still open for writing, and isn't allowed to wait.
static FILE *open_failing(const char *path, const char *mode) {
  FILE *file = fopen(path, mode);
  if (!file || !strstr(path, "/failing")) return file;

  char contents[4096];
  ssize_t size = fread(contents, 1, sizeof contents, file);
  assert(feof(file) && fclose(file) == 0);
  int ends[2];
  assert(pipe(ends) == 0 && write(ends[1], contents, size) == size);
  assert(fcntl(ends[0], F_SETFL, O_NONBLOCK) == 0);
  return fdopen(ends[0], mode);
}

#define fopen open_failing
#include "batch.c"
