#!/bin/sh
# Checks that the built program, $PROGRAM, soon gives up on a chest that it can't settle.
set -eu

passage() { awk -v wings=40 -v rooms="$1" -f "$(dirname "$0")/wings.awk"; }

# Each of these takes 4 s or less. The limit is on the processor's time, so other work doesn't count.
expect_to_give_up() {
  echo 'filler Penny' >> world
  (ulimit -t 12; exec "$PROGRAM" world --seed 1) > out 2> err &&
    grep -q 'Safe  *(empty)' out && grep -q 'empty: there were too many ways' err && return
  echo "$1: expected a game with the Safe empty, in time"
  exit 1
}

passage 200 > world
expect_to_give_up 'a passage of 200 rooms'
