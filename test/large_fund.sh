#!/bin/sh
# Runs 100,000 members through the batch job.
. test/support/helpers.sh

build hosts/c/batch.c

at_whole_ages() {
  fund
  awk 'BEGIN {
    for (i = 0; i < 100000; i++)
      print i ",working," 18 + i % 47 "," (i % 2 ? "assumed" : 18 + i % 53) "," 9000 + i ".35," 50000 + i
  }'
}

with_months() { at_whole_ages | awk -F, -v OFS=, 'NR > 1 { $3 = $3 "+" NR % 12 } 1'; }

# Takes a function that prints the fund, and any options.
every_row_adds_up() {
  "$1" >members
  shift
  batch 0 "" "$tables" members "$@"
  tr -d . <out | awk -F, 'NR > 1 && $5 > 0 && $2 + $3 + $4 == $5 { good++ } END { exit good != 100000 }' ||
    fail "100,000 rows that add up"
}
check every_row_adds_up at_whole_ages
check every_row_adds_up at_whole_ages --monthly
check every_row_adds_up with_months
check every_row_adds_up with_months --monthly
