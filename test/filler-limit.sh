#!/bin/sh
# Checks that the built program, $PROGRAM, soon gives up on a chest that it can't settle, whatever
# else makes the world slow to go through.
. "$(dirname "$0")/helpers.sh"

cpu_seconds=12  # Each of these takes 4 s or less.

passage() { generate wings wings=40 rooms="$1"; }

expect_safe_left_empty() {
  echo "$1"
  echo 'filler Penny' >> world
  expect_exit 0 world --seed 1
  expect_text out 'Safe  *(empty)'
  expect_text err 'empty: there were too many ways'
}

# Prints these lines for each number up to a count, with it for @ and the one before it for ^.
for_each() {
  awk -v count="$1" -v lines="$2" 'BEGIN {
    for (i = 1; i <= count; i++) { text = lines; gsub(/@/, i, text); gsub(/\^/, i - 1, text); print text }
  }'
}

for rooms in 200 1000 5000; do
  passage $rooms > world
  expect_safe_left_empty "a passage of $rooms rooms"
done

{ passage 2000 | sed 's/^door P/oneway P/; s/^room P.*/&\nchest Box of &/'; echo warp; } > world
expect_safe_left_empty 'one-way doors, and a chest in each room'

{ passage 300 | sed '/^door P/ { s/P\([0-9]*\)$/& spends Key\1/; p; }'
  printf '%s\n' 'room Porch' 'door Hall to Porch'
  for_each 300 'key Key@ only in Peg@\nchest Peg@'
} > world
expect_safe_left_empty 'two locks into each room, and a key for one'

{ passage 1000
  printf '%s\n' 'room Shed' 'door Hall to Shed' 'item Tool3000 only in Hall'
  for_each 3000 'item Tool^ only in Crate@\nchest Crate@ needs Tool@'
} > world
expect_safe_left_empty 'a long chain of tools'

{ printf '%s\n' 'room Porch' 'door Hall to Porch'
  for_each 400 'key Key@ only in Peg@\nchest Peg@'
  for_each 400 'room Cell@\nroom Loft@\ndoor Hall to Cell@ spends Key@\ndoor Vault to Loft@ spends Key@'
  passage 0
} > world
expect_safe_left_empty 'many kinds of key'
