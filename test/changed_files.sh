#!/bin/sh
# Changes the batch job's files while it reads them.
. test/support/helpers.sh

build hosts/c/batch.c
build test/support/changing_batch.c

changed="changed while it was being read"

# Prints a fund of 20,000 pensioners with this initial, age and pension.
pensioners() {
  fund
  seq -f "$1%05g,retired,$2,nobody,$3,0" 0 19999
}

old_fund() { pensioners A 70 36000; }
new_fund() { pensioners B 80 12000; }

old_values() {
  head -n 1 "$values"
  seq -f A%05g,509489.36,0.00,0.00,509489.36 0 19999
}

# After this, even a coarse clock gives a file's next write a new time.
backdate() { touch -d 2020-01-01T00:00:00 "$@"; }

# Runs the job on a members' file, and a shell command while the job waits for its output to be read.
run_during() {
  local file="$1" change="$2" header
  backdate "$file"
  mkfifo out
  { read -r header && eval "$change" && echo "$header" && cat; } <out >printed &
  run batch "$tables" "$file"
  wait $!
  mv printed out
}

# Runs a shell command on each file, as $FILE, at each point from its opening to its end. A function,
# which is given the file's name, says whether each run ended rightly.
each_change() {
  local expectation="$1" CHANGE="$2" CHANGE_AFTER=0 FILE
  export CHANGE CHANGE_AFTER FILE
  for FILE in tables members; do
    for _ in $(seq 0 "$(wc -l <"$root/sample/$FILE.csv")"); do
      cp "$tables" tables
      cp "$members" members
      backdate tables members
      run changing_batch tables members
      "$expectation" "$FILE" || fail "$expectation, for the $FILE at point $CHANGE_AFTER"
      CHANGE_AFTER=$((CHANGE_AFTER + 1))
    done
  done
}

is_refused() { [ "$status" = 2 ] && grep -qxF "$1: $changed" errors; }
is_harmless() { [ "$status" = 0 ] && [ ! -s errors ] && diff "$values" out; }

an_overwritten_file_is_refused() {
  old_fund >members
  run_during members 'new_fund 1<>members'
  expect_ending 2 "members: $changed"
}
check an_overwritten_file_is_refused

a_file_may_be_replaced_by_renaming() {
  old_fund >members
  run_during members 'new_fund >new && mv new members'
  expect_ending 0 ""
  old_values | expect_output
}
check a_file_may_be_replaced_by_renaming

a_pipe_is_read() {
  old_fund | {
    batch 0 "" "$tables" /dev/stdin
    old_values | expect_output
  }
}
check a_pipe_is_read

# A named pipe gets a new time with each write.
a_named_pipe_is_read() {
  mkfifo pipe
  old_fund >pipe &
  batch 0 "" "$tables" pipe
  old_values | expect_output
}
check a_named_pipe_is_read

# The time alone changes, or the size alone, or both, perhaps leaving a bad line or part of one.
check each_change is_refused 'touch "$FILE"'
check each_change is_refused 'touch -d 2019-01-01T00:00:00 "$FILE"'
check each_change is_refused 'touch -d 2020-01-01T00:00:00.001 "$FILE"'
check each_change is_refused 'echo >>"$FILE" && touch -d 2020-01-01T00:00:00 "$FILE"'
check each_change is_refused ': >"$FILE" && touch -d 2020-01-01T00:00:00 "$FILE"'
check each_change is_refused 'echo bad >>"$FILE"'
check each_change is_refused 'printf part >>"$FILE"'

# These write nothing to the file that the job has open.
check each_change is_harmless 'echo other >"$FILE.new" && mv "$FILE.new" "$FILE"'
check each_change is_harmless 'rm "$FILE"'
check each_change is_harmless 'chmod 600 "$FILE" && touch -a "$FILE"'
