# What the scripts share. Each runs in an empty folder, with the built program's path in $PROGRAM.
set -eu

here="$(dirname "$0")"

# A script may set this. It limits the processor's time, so other work on the machine doesn't count.
cpu_seconds=

fail() { echo "$*"; exit 1; }

# Runs the program with the other arguments, and saves what it prints in the files out and err.
expect_exit() {
  expected_code=$1
  shift
  code=0
  ([ -z "$cpu_seconds" ] || ulimit -t "$cpu_seconds"; exec "$PROGRAM" "$@") > out 2> err || code=$?
  [ "$code" = "$expected_code" ] ||
    fail "$*: expected exit code $expected_code, but got $code: $(cat err)"
}

# Some line of the file has to match the pattern.
expect_text() { grep -q -- "$2" "$1" || fail "expected '$2' in $1, but got: $(head "$1")"; }

# The program has to refuse the world, with a message that matches the first argument.
expect_refusal() {
  reason=$1
  shift
  expect_exit 1 "$@"
  expect_text err "$reason"
  [ ! -s out ] || fail "$*: a refusal printed $(head out)"
}

# Writes a world with one of the awk programs here, as in `generate wings wings=40 rooms=200`.
generate() {
  generator="$here/$1.awk"
  shift
  awk $(printf ' -v %s' "$@") -f "$generator"
}

# Writes one of the worlds that the tests in src/ use too, as in `design tower 500`.
design() {
  [ -x worlds ] || stet build "$here/../tools/worlds/main.stet" --dev -o worlds >&2
  ./worlds "$@"
}
