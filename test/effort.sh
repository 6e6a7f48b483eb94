#!/bin/sh
# Checks that the built program, $PROGRAM, stops within twice its effort, however long one try is.
. "$(dirname "$0")/helpers.sh"

cpu_seconds=20

expect_to_stop() {
  expect_refusal "$2" world --seed 1 --effort "$1"
  tests=$(sed -n 's/.*found no safe placement in \([0-9,]*\) .*/\1/p' err | tr -d ,)
  [ "$tests" -le $((2 * $1)) ] || fail "at an effort of $1, it made $tests tests"
}

design tower 500 > world
expect_to_stop 10000 "has no key for 'Floor500 to Roof'"
design tower 1500 > world
expect_to_stop 100000 "has no key for 'Floor1500 to Roof'"

# Placing each Star takes a test.
awk 'BEGIN {
  print "item 30000 Star\nstart Hall\ngoal Hall needs 30000 Star\nroom Hall"
  for (i = 0; i < 30000; i++) print "chest Box" i
}' > world
expect_to_stop 10000 'The effort ran out during the first try'
expect_exit 0 world --seed 1 --effort 20000
