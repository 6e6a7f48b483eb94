#!/bin/sh
# Runs the built program, $PROGRAM, on large and awkward worlds with a filler.
. "$(dirname "$0")/helpers.sh"

cpu_seconds=40

placement() { sed '/^Spoiler/,$d' "$1"; }

# Adds a filler to the world. Nothing else may move, and the guide has to take every copy.
add_filler() {
  expect_exit 0 world --seed 1
  placement out > expected
  (cat world; echo 'filler Penny') > with-filler
  expect_exit 0 with-filler --seed 1 "$@"
  placement out | sed 's/Penny$/(empty)/' | diff expected -
  [ "$(grep -c 'Penny$' out)" = "$(grep -c 'Take Penny' out)" ]
}

empty_chests() { awk '$2 == "(empty)" { n++ } END { print n + 0 }' "$1"; }

# This has 5,200 rooms and 3,567 spare chests, and then a key too few in each dungeon as well.
for roaming in 0 1; do
  generate big-world dungeons=200 rooms=25 roaming=$roaming | grep -v Coin > big
  cp big world
  add_filler
  [ "$(empty_chests out)" = 0 ]

  awk '$1 == "key" && $2 > 1 { $2-- } 1' big > world
  add_filler
  [ "$(empty_chests out)" = 696 ]
  [ ! -s err ]
done

# README.md gives this as the limit, whatever the effort.
generate wings wings=18 > world
add_filler --effort 100
[ "$(empty_chests out)" = 0 ]

generate wings wings=40 > world
add_filler --effort 1000000000000
[ "$(empty_chests out)" = 1 ]
grep -qx "treasure: left 'Safe' empty: there were too many ways to spend the keys to try them all" err
