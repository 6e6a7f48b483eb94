#!/bin/sh
# Runs the built program, $PROGRAM, on large worlds with one-way doors, at the default effort.
. "$(dirname "$0")/helpers.sh"

# Each seed of README.md's world of 250 rooms gives a game, and the same one with a warp.
for roaming in 0 1; do
  generate big-world dungeons=12 rooms=20 roaming=$roaming ledges=1 > world
  [ "$(grep -c '^oneway' world)" = 12 ]
  (cat world; echo warp) > warping
  for seed in $(seq 100); do
    expect_exit 0 world --seed "$seed"
    expect_text out 'You can now win'
    mv out without-warp
    expect_exit 0 warping --seed "$seed"
    cmp without-warp out
  done

  expect_exit 0 world --survey 100
done

# This has 5,200 rooms and 200 ledges, and then a pit as well.
generate big-world dungeons=200 rooms=25 roaming=1 ledges=1 > world
expect_exit 0 world --seed 1
expect_text out 'You can now win'
printf '%s\n' 'item Ladder' 'room Pit' 'oneway D199R24 to Pit' 'oneway Pit to Road0 needs Ladder' >> world
expect_refusal "there's a trap: .* 'D199R24 to Pit'" world --seed 1

# README.md gives this as the limit.
generate routes routes=17 > world
expect_exit 0 world --seed 1
generate routes routes=18 > world
expect_refusal "couldn't settle whether 'Top to Bottom' is a trap" world --seed 1
