#!/bin/sh
# Runs the built program, $PROGRAM, on large worlds and on many seeds.
. "$(dirname "$0")/helpers.sh"

# Each of these prints how many copies there are of each item, by a different source.
declared() {
  awk '$1 == "item" || $1 == "key" { print ($2 ~ /^[0-9]+$/ ? $3 " " $2 : $2 " 1") }' world | sort
}

placed() {
  awk '/^Spoiler/ { exit } /^    / { n[$2]++ } END { for (item in n) print item, n[item] }' out | sort
}

in_guide() { awk '$1 == "Take" { n[$2]++ } END { for (item in n) print item, n[item] }' out | sort; }

# This has 5,200 rooms, 5,800 chests and 1,200 locks.
for roaming in 0 1; do
  generate big-world dungeons=200 rooms=25 roaming=$roaming > world
  expect_exit 0 world --seed 1
  declared > expected
  placed | diff expected -
  in_guide | diff expected -
  expect_text out 'You can now win'
done

# This is about the size of a real game, and its seeds take over a million reachability tests.
generate big-world dungeons=12 rooms=20 roaming=1 > world
expect_exit 0 world --survey 3000
grep -qx 'Seeds shuffled: 3,000' out
grep -qx 'Reachability tests: [0-9]*,[0-9]*,[0-9]*' out

# A hall with 18 locked rooms has about as many sets of doors as the default effort allows, and the
# referee has to go through them all again. It's only safe with a key in every chest.
design hub 18 19 1 > world
expect_exit 0 world --seed 1
[ "$(in_guide)" = "Key 19" ]
