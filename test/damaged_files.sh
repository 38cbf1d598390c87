#!/bin/sh
# Gives the batch job files that are cut short, have zero bytes or can't be read.
. test/support/helpers.sh

build hosts/c/batch.c
build test/support/failing_batch.c

cut_short="has no line end, and may be cut short"

with_lf() { cat "$1"; }
with_cr_lf() { awk '{ print $0 "\r" }' "$1"; }

# Prints a file with a zero in place of the byte at this offset.
with_zero() { head -c "$2" "$1" && printf '\000' && tail -c "+$(($2 + 2))" "$1"; }

last_offset() { echo $(($(wc -c <"$1") - 1)); }

# Cuts standard input at each place inside a line, even where what's left of the line looks whole. It
# calls a function with the cut file and that line's number.
each_cut() {
  local expectation="$1" number=0 start=0 line at
  cat >whole
  while IFS= read -r line; do
    number=$((number + 1))
    for at in $(seq $((start + 1)) $((start + ${#line}))); do
      head -c "$at" whole >"cut_at_$at"
      "$expectation" "cut_at_$at" "$number"
    done
    start=$((start + ${#line} + 1))
  done <whole
}

# The line that's cut is never used, and the members before it are printed.
expect_cut_members_refused() {
  batch 2 "$1:$2: $cut_short" "$tables" "$1"
  awk "NR < $2" "$values" | expect_output
}

expect_cut_tables_refused() {
  batch 2 "$1:$2: $cut_short" "$1" "$members"
  expect_no_output
}

# Expects this exit code, a complaint that gives a real reason, and no wrong row.
expect_damage_noticed() {
  [ "$status" = "$1" ] && [ -s errors ] && ! grep -q Success errors || fail "exit code $1, and a reason"
  ! grep -vxFf "$values" out || fail "only rows of sample/values.csv"
}

members_are_cut() { "$1" "$members" | each_cut expect_cut_members_refused; }
check members_are_cut with_lf
check members_are_cut with_cr_lf

tables_are_cut() { "$1" "$tables" | each_cut expect_cut_tables_refused; }
check tables_are_cut with_lf
check tables_are_cut with_cr_lf

# Even an empty line may have had members after it.
an_empty_line_is_cut() {
  { with_cr_lf "$members" && printf '\r'; } >members
  expect_cut_members_refused members 7
}
check an_empty_line_is_cut

whole_files_may_have_cr_lf() {
  with_cr_lf "$tables" >tables
  with_cr_lf "$members" >members
  batch 0 "" tables members
  expect_output <"$values"
}
check whole_files_may_have_cr_lf

# A line with zero bytes in it, as a crash can leave, is neither cut short nor skipped.
lines_with_zero_bytes_are_named() {
  {
    fund 'Middle,working,25,assumed,28000,62@00' 'End,working,25,assumed,28000,620@@' '@@@@'
    tail -n +2 "$members"
  } | tr @ '\000' >members
  batch 1 "members:2: has a zero byte
members:3: has a zero byte
members:4: has a zero byte" "$tables" members
  expect_output <"$values"
}
check lines_with_zero_bytes_are_named

each_byte_of_the_members_is_zero_or_unreadable() {
  header=$(fund | wc -c)
  last=$(last_offset "$members")
  for at in $(seq 0 "$last"); do
    with_zero "$members" "$at" >"zero_at_$at"
    run batch "$tables" "zero_at_$at"
    expect_damage_noticed $((at < header || at == last ? 2 : 1))
    head -c "$at" "$members" >"failing_at_$at"
    run failing_batch "$tables" "./failing_at_$at"
    expect_damage_noticed 2
  done
}
check each_byte_of_the_members_is_zero_or_unreadable

each_byte_of_the_tables_is_zero_or_unreadable() {
  for at in $(seq 0 "$(last_offset "$tables")"); do
    with_zero "$tables" "$at" >"zero_at_$at"
    run batch "zero_at_$at" "$members"
    expect_damage_noticed 2
    head -c "$at" "$tables" >"failing_at_$at"
    run failing_batch "./failing_at_$at" "$members"
    expect_damage_noticed 2
  done
}
check each_byte_of_the_tables_is_zero_or_unreadable
