// Shorthand for writing assumptions in C. A capacity of 0 tells the library that C owns the memory.
#ifndef LITERALS_H
#define LITERALS_H

#include "pensions.h"

// A rate has twelve decimal places, and an amount two.
#define PERCENT INT64_C(10000000000)
#define FRANCS INT64_C(100)

#define TEXT(literal) {"" literal, sizeof literal - 1, 0}
#define BYTES(literal) {(uint8_t *)"" literal, sizeof literal - 1, 0}
#define SOME(...) {true, __VA_ARGS__}
#define LIST(Type, ...) \
  {(pensions_##Type[]){__VA_ARGS__}, sizeof (pensions_##Type[]){__VA_ARGS__} / sizeof(pensions_##Type), 0}

#endif
