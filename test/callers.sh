#!/bin/sh
# Tests calls of the library from C, and the mistakes that README.md warns a caller of.
. test/support/helpers.sh

# Runs hosts/c/example.c, after an edit by sed.
run_example() {
  sed "$1" "$root/hosts/c/example.c" >example.c
  build example.c
  run example
}

expect_centimes() {
  expect_ending 0 ""
  echo "$1 centimes" | expect_output
}

the_example_values_its_member() {
  run_example ""
  expect_centimes 173049
}
check the_example_values_its_member

the_readme_shows_that_example() {
  awk '/^```/ { is_c = $0 == "```c"; next } is_c' "$root/README.md" | diff "$root/hosts/c/example.c" -
}
check the_readme_shows_that_example

threads_share_a_basis() {
  build "$root/test/support/threads_test.c"
  run threads_test
  expect_ending 0 ""
}
check threads_share_a_basis

a_rate_written_as_a_float_is_zero() {
  run_example 's/.interest = .*/.interest = 0.02,/'
  expect_centimes 175000
}
check a_rate_written_as_a_float_is_zero

a_call_that_stops_frees_a_basis_on_its_heap() {
  build "$root/test/support/heap_test.c"
  run heap_test
  expect_ending 0 ""
}
check a_call_that_stops_frees_a_basis_on_its_heap

a_spouses_age_is_ignored_without_its_kind() {
  spouse=".spouse.kind = pensions_Spouse_nobody"
  run_example "s/$spouse/.spouse = {.aged = 40}/"
  expect_ending 1 "the marriage table has no entry"
  run_example "s/$spouse/.spouse = {.kind = pensions_Spouse_nobody, .aged = 40}/"
  expect_centimes 173049
}
check a_spouses_age_is_ignored_without_its_kind

an_unmarked_state_is_the_members() {
  sed '/"widowed early"/s/ .life = pensions_Life_spouse,//' "$root/hosts/c/batch.c" >unmarked.c
  build unmarked.c
  run unmarked "$tables" "$members"
  [ "$(grep Chiara out | cut -d, -f4)" = 34471.99 ] || fail "a spouse's pension of 34471.99 for Chiara"
}
check an_unmarked_state_is_the_members

# Erika is 81, and this adds a sum of one year's pension at that age. It's due in full today.
a_lump_sum_in_a_copy_of_the_batch_job_stays_whole() {
  shares='LIST(Row, {{15, 80}, 0}, {{81, 81}, 100 * PERCENT}, {{82, 110}, 0})'
  sum="{.state = TEXT(\"widowed\"), .amount = TEXT(\"pension\"), .shares = $shares},"
  sed "/TEXT(\"old age\")/s/\$/ $sum/" "$root/hosts/c/batch.c" >lump_sum.c
  build lump_sum.c
  run lump_sum "$tables" "$members" --monthly
  expect_line Erika,30000.00,0.00,171116.72,201116.72
}
check a_lump_sum_in_a_copy_of_the_batch_job_stays_whole
