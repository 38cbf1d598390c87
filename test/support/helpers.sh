# What the scripts in test/ share. Each starts in the package's folder, and builds its own library,
# since they run side by side.
set -eu

root=$PWD
tables=$root/sample/tables.csv
members=$root/sample/members.csv
values=$root/sample/values.csv

work=$(mktemp -d)
trap 'rm -rf "$work"' EXIT
stet build --lib c pensions.stet -o "$work/library"

# Compiles a C file into a program of the same name, for `run`.
build() {
  cc -O2 -Wall -Wextra -Werror -iquote "$work/library" -iquote "$root/hosts/c" \
    "$1" "$work/library/libpensions.a" -pthread -o "$work/$(basename "$1" .c)"
}

# Runs a case, which is a function and any arguments, in an empty folder of its own. The first command
# in it that fails ends the script, and the case is named.
check() {
  set +e  # With `||` after the case instead, the shell would ignore failures inside it.
  (
    set -e
    cd "$(mktemp -d "$work/case.XXXXXX")"
    "$@"
  )
  [ $? = 0 ] || { echo "This case failed: $*" >&2 && exit 1; }
  set -e
}

# Runs a program that was built. The helpers below look at what it leaves: its output in `out`, its
# complaints in `errors`, and its exit code in $status.
run() {
  local program="$work/$1"
  last_run=$* status=0
  shift
  "$program" "$@" >out 2>errors || status=$?
}

fail() {
  printf '%s\n' "Expected $1" "from: $last_run" "It exited with $status, and said: $(cat errors)" >&2
  exit 1
}

# Expects an exit code, and exactly these complaints.
expect_ending() {
  [ "$status" = "$1" ] && [ "$(cat errors)" = "$2" ] || fail "exit code $1, and these complaints: $2"
}

# Expects the output to be the same as standard input.
expect_output() { diff - out >&2 || fail "the output that's marked with < above"; }

expect_no_output() { [ ! -s out ] || fail "no output"; }

expect_line() { grep -qxF "$1" out || fail "the line $1"; }

# Takes an exit code and the complaints to expect, and runs the batch job with the other arguments.
batch() {
  local code="$1" complaints="$2"
  shift 2
  run batch "$@"
  expect_ending "$code" "$complaints"
}

# Prints a members' file that has these lines after its header.
fund() { printf '%s\n' member,state,age,spouse,pension,salary "$@"; }
