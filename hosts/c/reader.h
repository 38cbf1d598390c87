// Reads a file of comma-separated lines for the batch job. If the file can't be read, is cut short or
// changes, this says so and exits with 2.
#ifndef READER_H
#define READER_H

#include <stdbool.h>
#include <stdio.h>
#include <stdlib.h>
#include <string.h>
#include <sys/stat.h>

#ifdef __APPLE__
#define st_mtim st_mtimespec
#endif

typedef struct {
  const char *path;
  FILE *file;
  struct stat when_opened;
  char *line;
  size_t size, capacity;
  long number;
} Reader;

static _Noreturn void give_up(const char *what) {
  perror(what);
  exit(2);
}

static bool complain(const Reader *reader, const char *problem) {
  fprintf(stderr, "%s:%ld: %s\n", reader->path, reader->number, problem);
  return false;
}

// This asks about the open file and not its path, so one that's renamed over it makes no difference.
static void check_unchanged(const Reader *reader) {
  const struct stat *then = &reader->when_opened;
  if (!S_ISREG(then->st_mode)) return;  // A pipe is meant to be written as it's read.
  struct stat now;
  if (fstat(fileno(reader->file), &now) != 0) give_up(reader->path);
  if (now.st_size != then->st_size || now.st_mtim.tv_sec != then->st_mtim.tv_sec ||
      now.st_mtim.tv_nsec != then->st_mtim.tv_nsec) {
    fprintf(stderr, "%s: changed while it was being read\n", reader->path);
    exit(2);
  }
}

// Ends the job after a complaint about a line, and says so if a change to the file may explain it.
static _Noreturn void stop_reading(const Reader *reader) {
  check_unchanged(reader);
  exit(2);
}

// Moves to the next line that isn't empty. At the end, it closes the reader and returns false.
static bool next_line(Reader *reader) {
  ssize_t size;
  while ((size = getline(&reader->line, &reader->capacity, reader->file)) >= 0) {
    if (ferror(reader->file)) give_up(reader->path);  // This is only part of a line.
    reader->number++;
    if (reader->line[size - 1] != '\n') {
      complain(reader, "has no line end, and may be cut short");
      stop_reading(reader);
    }
    while (size > 0 && memchr("\r\n", reader->line[size - 1], 2)) reader->line[--size] = 0;
    reader->size = size;
    if (size > 0) return true;
  }
  if (!feof(reader->file)) give_up(reader->path);
  check_unchanged(reader);
  fclose(reader->file);
  free(reader->line);
  return false;
}

static Reader open_reader(const char *path, const char *header) {
  Reader reader = {.path = path, .file = fopen(path, "r")};
  if (!reader.file || fstat(fileno(reader.file), &reader.when_opened) != 0) give_up(path);
  if (!next_line(&reader) || reader.size != strlen(header) || memcmp(reader.line, header, reader.size) != 0) {
    fprintf(stderr, "%s: the first line has to be %s\n", path, header);
    exit(2);
  }
  return reader;
}

// Cuts the line at its commas into exactly `count` cells, or complains and returns false.
static bool read_cells(const Reader *reader, char **cells, int count) {
  // C's string functions would take such a byte for the end of the line.
  if (strlen(reader->line) != reader->size) return complain(reader, "has a zero byte");

  char *rest = reader->line;
  int found = 0;
  while (rest && found < count) cells[found++] = strsep(&rest, ",");
  if (found == count && !rest) return true;
  fprintf(stderr, "%s:%ld: expected %d cells\n", reader->path, reader->number, count);
  return false;
}

#endif
