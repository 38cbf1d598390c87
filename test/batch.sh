#!/bin/sh
# Tests the batch job's figures, options and refusals.
. test/support/helpers.sh

build hosts/c/batch.c

# Prints the job's header, and then these rows.
report() { printf '%s\n' "member,old age,disability,spouse,total" "$@"; }

members_with_months() {
  fund Anna,working,25+4,assumed,28000,62000 \
    Beat,working,52+07,49,41500.50,98000 \
    Chiara,disabled,58+0,nobody,22000,71000 \
    Didier,retired,70+11,67,36000,0 \
    Erika,widowed,81+6,nobody,30000,0
}

values_with_months() {
  report Anna,215725.69,23971.28,50251.07,289948.04 \
    Beat,532613.34,17764.57,131033.94,681411.85 \
    Chiara,295748.33,180597.15,0.00,476345.48 \
    Didier,492821.99,0.00,117661.47,610483.46 \
    Erika,0.00,0.00,175288.49,175288.49
}

# The sample fund, and the options.

the_sample_is_valued() {
  batch 0 "" "$tables" "$members"
  expect_output <"$values"
  batch 0 "" "$tables" "$members" --years
  expect_line Didier,0,36000.00,0.00,0.00,36000.00
}
check the_sample_is_valued

the_sample_is_paid_monthly() {
  batch 0 "" "$tables" "$members" --monthly
  expect_output <"$root/sample/monthly_values.csv"
}
check the_sample_is_paid_monthly

options_come_in_either_order() {
  batch 0 "" "$tables" "$members" "$@"
  expect_line Didier,0,35679.90,0.00,190.47,35870.37
}
check options_come_in_either_order --monthly --years
check options_come_in_either_order --years --monthly

arguments_are_refused() { batch 2 "usage: batch TABLES.csv MEMBERS.csv [--years] [--monthly]" "$@"; }
check arguments_are_refused "$tables" "$members" --weekly
check arguments_are_refused "$tables" "$members" --monthly --weekly
check arguments_are_refused "$tables" "$members" --monthly --monthly
check arguments_are_refused "$tables" "$members" --years --years
check arguments_are_refused --monthly "$tables" "$members"
check arguments_are_refused "$tables"

# Ages in years and months.

members_with_months_are_valued() {
  members_with_months >members
  batch 0 "" "$tables" members
  values_with_months | expect_output
  batch 0 "" "$tables" members --monthly
  expect_line Beat,518240.69,18891.85,131033.94,668166.48
}
check members_with_months_are_valued

# Gives Beat this age and spouse, and expects this complaint and the others' values.
beat_is_refused() {
  members_with_months | sed "s/52+07,49/$1,$2/" >members
  batch 1 "$3" "$tables" members
  values_with_months | grep -v Beat | expect_output
}
check beat_is_refused 52+12 49 "Beat: the member's months have to be from 0 to 11"
for age in 52+ 52+-1 52+7+1 52.5 52++7 52+007 '52+ 7' '52+7 ' '52 +7' 52+7x + ++7 99999999999999999999+7; do
  check beat_is_refused "$age" 49 "members:3: bad age"
done
check beat_is_refused 52+07 49+3 "members:3: bad spouse"
check beat_is_refused 65+1 49 'Beat: state "working" has no entry at age 65'
check beat_is_refused +7 49 'Beat: state "working" has no entry at age 7'

members_about_to_retire_are_valued() {
  fund A,working,64+6,assumed,30000,90000 \
    B,disabled,64+6,assumed,30000,90000 \
    C,working,64+1,49,41500.50,98000 \
    D,disabled,64+11,nobody,22000,71000 >members
  batch 0 "" "$tables" members
  report A,503480.02,0.00,81990.19,585470.21 \
    B,500976.14,18000.00,83104.58,602080.72 \
    C,689503.87,0.00,260906.55,950410.42 \
    D,372615.61,2366.67,0.00,374982.28 | expect_output
  batch 0 "" "$tables" members --monthly
  expect_line B,487457.22,17722.70,83104.58,588284.50
}
check members_about_to_retire_are_valued

members_who_need_a_missing_age_are_refused() {
  fund E,retired,110+1,nobody,30000,0 F,working,64+6,110,30000,90000 G,working,65,nobody,30000,90000 >members
  batch 1 "E: state \"retired\" has no entry at age 111
F: the spouses' life table has no entry at age 111
G: state \"working\" has no entry at age 65" "$tables" members
  report | expect_output
}
check members_who_need_a_missing_age_are_refused

an_age_is_read_as_52() {
  sed "s/,52,/,$1,/" "$members" >members
  batch 0 "" "$tables" members
  expect_output <"$values"
}
for age in +52 ' +52' 052 52+00; do check an_age_is_read_as_52 "$age"; done

# The yearly list.

# A chance of 0.9669 of 14,250.00 is 13,778.325.
half_a_centime_goes_up() {
  fund Half,retired,76,nobody,14250,0 >members
  batch 0 "" "$tables" members --years
  expect_line Half,1,13778.33,0.00,0.00,13778.33
}
check half_a_centime_goes_up

the_yearly_list_has_every_member() {
  fund >members
  for state in working disabled retired "widowed early" widowed; do
    for age in 60 60+6 64 64+11; do
      for spouse in nobody assumed; do
        for amounts in 0,0 30000,0 0,90000 0.01,0.01; do echo "$state,$age,$spouse,$amounts"; done
      done
    done
  done | awk '{ print NR "," $0 }' >>members
  cut -d, -f1 members >names
  batch 0 "" "$tables" members "$@"
  cut -d, -f1 out | uniq | diff names - || fail "every member, in order"
  awk -F, 'NR > 1 && (NF != 6 || $2 != years[$1]++) { print; exit 1 }' out ||
    fail "six cells in each row, and years that count from 0"
}
check the_yearly_list_has_every_member --years
check the_yearly_list_has_every_member --years --monthly

a_member_with_no_years_gets_a_line_of_zeros() {
  fund 'W,widowed early,50,nobody,30000,0' >members
  batch 0 "" "$tables" members --years
  printf '%s\n' "member,year,old age,disability,spouse,total" W,0,0.00,0.00,0.00,0.00 | expect_output
  batch 0 "" "$tables" members
  report W,0.00,0.00,0.00,0.00 | expect_output
}
check a_member_with_no_years_gets_a_line_of_zeros

# Bad tables and bad members.

# Edits the tables with sed, and expects this complaint and nobody to be valued.
tables_are_refused() {
  sed "$1" "$tables" >tables
  batch 2 "$2" tables "$members"
  expect_no_output
}
check tables_are_refused '2s/.*/deaths,18,29,0.0004/' "tables:2: unknown table"
check tables_are_refused '2s/.*/death,18,29,0.04%/' "tables:2: bad rate"
check tables_are_refused '2s/.*/death,18,29,0,0004/' "tables:2: expected 4 cells"
check tables_are_refused 's/^death,18,/death,18+0,/' "tables:2: bad age"
check tables_are_refused 's/^death,70,/death,71,/' \
  'tables: the move from "retired" to "widowed" has no entry at age 70'
check tables_are_refused 's/^disablement,18,39,.*/disablement,18,39,1/' \
  'tables: state "working" has chances of leaving that add up to more than one at age 18'

bad_members_are_named_and_the_rest_valued() {
  fund Young,retired,57,nobody,1,1 \
    "Latin,retrait$(printf '\351'),70,nobody,1,1" \
    Blank,retired,,nobody,1,1 \
    Unsaid,retired,70,,1,1 \
    Fraction,retired,70,nobody,0.001,1 \
    Short,retired,70 >members
  tail -n +2 "$members" >>members
  batch 1 "Young: state \"retired\" has no entry at age 57
Latin: state \"retrait$(printf '\357\277\275')\" isn't declared
members:4: bad age
members:5: bad spouse
members:6: bad amount
members:7: expected 6 cells" "$tables" members
  expect_output <"$values"
}
check bad_members_are_named_and_the_rest_valued

empty_lines_are_skipped_and_repeated_ones_valued() {
  didier=Didier,retired,70,67,36000,0
  fund "" $didier "" $didier X,retired,70,67,36000,0, >members
  batch 1 "members:6: expected 6 cells" "$tables" members
  report Didier,509489.36,0.00,119268.79,628758.15 Didier,509489.36,0.00,119268.79,628758.15 | expect_output
}
check empty_lines_are_skipped_and_repeated_ones_valued

a_fund_may_have_no_members() {
  fund >members
  batch 0 "" "$tables" members
  report | expect_output
}
check a_fund_may_have_no_members

# Files that can't be used at all.

swapped_files_are_refused() {
  batch 2 "$members: the first line has to be table,first age,last age,chance" "$members" "$tables"
  expect_no_output
}
check swapped_files_are_refused

members_have_to_begin_with_their_header() {
  : >empty
  { printf '\357\273\277' && cat "$members"; } >byte_order_mark
  for file in empty byte_order_mark; do
    batch 2 "$file: the first line has to be member,state,age,spouse,pension,salary" "$tables" $file
    expect_no_output
  done
}
check members_have_to_begin_with_their_header

a_missing_file_is_named() {
  batch 2 "absent: No such file or directory" "$tables" absent
  expect_no_output
}
check a_missing_file_is_named

a_full_disk_is_reported() {
  ln -s /dev/full out
  batch 2 "standard output: No space left on device" "$tables" "$members"
}
check a_full_disk_is_reported
