#!/bin/sh
# Checks that the built program, $PROGRAM, soon gives up on a chest that it can't settle, whatever
# else makes the world slow to go through.
set -eu

status=0

passage() { awk -v wings=40 -v rooms="$1" -f "$(dirname "$0")/wings.awk"; }

# Each of these takes 4 s or less. The limit is on the processor's time, so other work doesn't count.
expect_to_give_up() {
  echo 'filler Penny' >> world
  (ulimit -t 12; exec "$PROGRAM" world --seed 1) > out 2> err &&
    grep -q 'Safe  *(empty)' out && grep -q 'empty: there were too many ways' err && return
  echo "$1: expected a game with the Safe empty, in time"
  status=1
}

# Prints these lines for each number up to a count, with it for @ and the one before it for ^.
for_each() {
  awk -v count="$1" -v lines="$2" 'BEGIN {
    for (i = 1; i <= count; i++) { text = lines; gsub(/@/, i, text); gsub(/\^/, i - 1, text); print text }
  }'
}

for rooms in 200 1000 5000; do
  passage $rooms > world
  expect_to_give_up "a passage of $rooms rooms"
done

{ passage 2000 | sed 's/^door P/oneway P/; s/^room P.*/&\nchest Box of &/'; echo warp; } > world
expect_to_give_up 'one-way doors, and a chest in each room'

{ passage 300 | sed '/^door P/ { s/P\([0-9]*\)$/& spends Key\1/; p; }'
  printf '%s\n' 'room Porch' 'door Hall to Porch'
  for_each 300 'key Key@ only in Peg@\nchest Peg@'
} > world
expect_to_give_up 'two locks into each room, and a key for one'

{ passage 1000
  printf '%s\n' 'room Shed' 'door Hall to Shed' 'item Tool3000 only in Hall'
  for_each 3000 'item Tool^ only in Crate@\nchest Crate@ needs Tool@'
} > world
expect_to_give_up 'a long chain of tools'

{ printf '%s\n' 'room Porch' 'door Hall to Porch'
  for_each 400 'key Key@ only in Peg@\nchest Peg@'
  for_each 400 'room Cell@\nroom Loft@\ndoor Hall to Cell@ spends Key@\ndoor Vault to Loft@ spends Key@'
  passage 0
} > world
expect_to_give_up 'many kinds of key'

exit $status
