#!/bin/sh
# Builds the library for C, and tests its callers. It runs in the package's folder.
set -eu

stet build --lib c pensions.stet -o dist/c
work=$(mktemp -d)
trap 'rm -rf "$work"' EXIT

build() {
  cc -O2 -Wall -Wextra -Werror -iquote dist/c -iquote hosts/c "$1.c" dist/c/libpensions.a -pthread -o "$work/${1##*/}"
}

# Runs the batch job, and expects an exit code and exactly these complaints.
batch() {
  expected=$1 complaints=$2 status=0
  shift 2
  "$work/batch" "$@" >"$work/out" 2>"$work/errors" || status=$?
  if [ "$status" != "$expected" ] || [ "$(cat "$work/errors")" != "$complaints" ]; then
    echo "batch $* exited with $status, and said: $(cat "$work/errors")" >&2
    exit 1
  fi
}

build hosts/c/batch

# The sample fund, by value and by year.
batch 0 "" sample/tables.csv sample/members.csv
diff sample/values.csv "$work/out"
batch 0 "" sample/tables.csv sample/members.csv --years
grep -qx 'Didier,0,36000.00,0.00,0.00,36000.00' "$work/out"

# The same, paid monthly. The options come in either order, once each, after the files.
batch 0 "" sample/tables.csv sample/members.csv --monthly
diff sample/monthly_values.csv "$work/out"
for options in "--monthly --years" "--years --monthly"; do
  batch 0 "" sample/tables.csv sample/members.csv $options
  grep -qx 'Didier,0,35679.90,0.00,190.47,35870.37' "$work/out"
done
usage="usage: batch TABLES.csv MEMBERS.csv [--years] [--monthly]"
for options in "--weekly" "--monthly --weekly" "--monthly --monthly" "--years --years"; do
  batch 2 "$usage" sample/tables.csv sample/members.csv $options
done
batch 2 "$usage" --monthly sample/tables.csv sample/members.csv
batch 2 "$usage" sample/tables.csv

# Ages in years and months.
cat >"$work/months" <<END
member,state,age,spouse,pension,salary
Anna,working,25+4,assumed,28000,62000
Beat,working,52+07,49,41500.50,98000
Chiara,disabled,58+0,nobody,22000,71000
Didier,retired,70+11,67,36000,0
Erika,widowed,81+6,nobody,30000,0
END
cat >"$work/values" <<END
member,old age,disability,spouse,total
Anna,215725.69,23971.28,50251.07,289948.04
Beat,532613.34,17764.57,131033.94,681411.85
Chiara,295748.33,180597.15,0.00,476345.48
Didier,492821.99,0.00,117661.47,610483.46
Erika,0.00,0.00,175288.49,175288.49
END
batch 0 "" sample/tables.csv "$work/months"
diff "$work/values" "$work/out"
batch 0 "" sample/tables.csv "$work/months" --monthly
grep -qx 'Beat,518240.69,18891.85,131033.94,668166.48' "$work/out"

# Gives Beat this age and spouse, and expects this complaint and the others' values.
refuses_beat() {
  sed "s/52+07,49/$1,$2/" "$work/months" >"$work/beat"
  batch 1 "$3" sample/tables.csv "$work/beat"
  grep -v Beat "$work/values" | diff - "$work/out"
}

refuses_beat 52+12 49 "Beat: the member's months have to be from 0 to 11"
for age in 52+ 52+-1 52+7+1 52.5 52++7 52+007 '52+ 7' '52+7 ' '52 +7' 52+7x + ++7 99999999999999999999+7; do
  refuses_beat "$age" 49 "$work/beat:3: bad age"
done
refuses_beat 52+07 49+3 "$work/beat:3: bad spouse"
refuses_beat 65+1 49 'Beat: state "working" has no entry at age 65'
refuses_beat +7 49 'Beat: state "working" has no entry at age 7'

# Members in their last year before retiring.
cat >"$work/retiring" <<END
member,state,age,spouse,pension,salary
A,working,64+6,assumed,30000,90000
B,disabled,64+6,assumed,30000,90000
C,working,64+1,49,41500.50,98000
D,disabled,64+11,nobody,22000,71000
END
batch 0 "" sample/tables.csv "$work/retiring"
diff - "$work/out" <<END
member,old age,disability,spouse,total
A,503480.02,0.00,81990.19,585470.21
B,500976.14,18000.00,83104.58,602080.72
C,689503.87,0.00,260906.55,950410.42
D,372615.61,2366.67,0.00,374982.28
END
batch 0 "" sample/tables.csv "$work/retiring" --monthly
grep -qx 'B,487457.22,17722.70,83104.58,588284.50' "$work/out"

# Those who need an age that's missing are refused.
cat >"$work/missing" <<END
member,state,age,spouse,pension,salary
E,retired,110+1,nobody,30000,0
F,working,64+6,110,30000,90000
G,working,65,nobody,30000,90000
END
batch 1 "E: state \"retired\" has no entry at age 111
F: the spouses' life table has no entry at age 111
G: state \"working\" has no entry at age 65" sample/tables.csv "$work/missing"
head -n 1 sample/values.csv | diff - "$work/out"

# A whole age may have a sign, spaces or zeros in front. Tables have no months.
for age in +52 ' +52' 052 52+00; do
  sed "s/,52,/,$age,/" sample/members.csv >"$work/whole"
  batch 0 "" sample/tables.csv "$work/whole"
  diff sample/values.csv "$work/out"
done
sed 's/^death,18,/death,18+0,/' sample/tables.csv >"$work/table"
batch 2 "$work/table:2: bad age" "$work/table" sample/members.csv

# A chance of 0.9669 of 14,250.00 is 13,778.325, and the half goes up.
{
  head -n 1 sample/members.csv
  echo 'Half,retired,76,nobody,14250,0'
} >"$work/half"
batch 0 "" sample/tables.csv "$work/half" --years
grep -qx 'Half,1,13778.33,0.00,0.00,13778.33' "$work/out"

# The yearly list has every valued member, in order, with their years counted from 0.
{
  head -n 1 sample/members.csv
  for state in working disabled retired "widowed early" widowed; do
    for age in 60 60+6 64 64+11; do
      for spouse in nobody assumed; do
        for amounts in 0,0 30000,0 0,90000 0.01,0.01; do echo "$state,$age,$spouse,$amounts"; done
      done
    done
  done | awk '{ print NR "," $0 }'
} >"$work/kinds"
cut -d, -f1 "$work/kinds" >"$work/names"
for options in --years "--years --monthly"; do
  batch 0 "" sample/tables.csv "$work/kinds" $options
  cut -d, -f1 "$work/out" | uniq | diff "$work/names" -
  awk -F, 'NR > 1 && (NF != 6 || $2 != years[$1]++) { print; exit 1 }' "$work/out"
done

# A member who has no years gets one line of zeros.
{
  head -n 1 sample/members.csv
  echo 'W,widowed early,50,nobody,30000,0'
} >"$work/unpaid"
batch 0 "" sample/tables.csv "$work/unpaid" --years
printf '%s\n' "member,year,old age,disability,spouse,total" W,0,0.00,0.00,0.00,0.00 | diff - "$work/out"
batch 0 "" sample/tables.csv "$work/unpaid"
printf '%s\n' "member,old age,disability,spouse,total" W,0.00,0.00,0.00,0.00 | diff - "$work/out"

# Nobody is valued under tables with a gap, or with chances over one.
sed 's/^death,70,/death,71,/' sample/tables.csv >"$work/gap"
batch 2 "$work/gap: the move from \"retired\" to \"widowed\" has no entry at age 70" \
  "$work/gap" sample/members.csv
test ! -s "$work/out"
sed 's/^disablement,18,39,.*/disablement,18,39,1/' sample/tables.csv >"$work/over"
batch 2 "$work/over: state \"working\" has chances of leaving that add up to more than one at age 18" \
  "$work/over" sample/members.csv
test ! -s "$work/out"

# Bad members are named, and don't change the values of those after them.
{
  head -n 1 sample/members.csv
  echo 'Young,retired,57,nobody,1,1'
  printf 'Latin,retrait\351,70,nobody,1,1\n'
  echo 'Blank,retired,,nobody,1,1'
  echo 'Unsaid,retired,70,,1,1'
  echo 'Fraction,retired,70,nobody,0.001,1'
  echo 'Short,retired,70'
  tail -n +2 sample/members.csv
} >"$work/mixed"
batch 1 "Young: state \"retired\" has no entry at age 57
Latin: state \"retrait$(printf '\357\277\275')\" isn't declared
$work/mixed:4: bad age
$work/mixed:5: bad spouse
$work/mixed:6: bad amount
$work/mixed:7: expected 6 cells" sample/tables.csv "$work/mixed"
diff sample/values.csv "$work/out"
