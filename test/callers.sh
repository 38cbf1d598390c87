#!/bin/sh
# Tests calls of the library from C, and the mistakes that README.md warns a caller of.
. test/support/helpers.sh

the_example_values_its_member() {
  build "$root/hosts/c/example.c"
  run example
  expect_ending 0 ""
  echo "173049 centimes" | expect_output
}
check the_example_values_its_member

threads_share_a_basis() {
  build "$root/test/support/threads_test.c"
  run threads_test
  expect_ending 0 ""
}
check threads_share_a_basis

an_unmarked_state_is_the_members() {
  sed '/"widowed early"/s/ .life = pensions_Life_spouse,//' "$root/hosts/c/batch.c" >unmarked.c
  build unmarked.c
  run unmarked "$tables" "$members"
  [ "$(grep Chiara out | cut -d, -f4)" = 34471.99 ] || fail "a spouse's pension of 34471.99 for Chiara"
}
check an_unmarked_state_is_the_members
