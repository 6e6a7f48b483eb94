#!/bin/sh
# Runs the built program, $PROGRAM, on large worlds with one-way doors, at the default effort.
set -eu

here="$(dirname "$0")"

expect_refusal() {
  code=0
  "$PROGRAM" world --seed 1 > out 2> err || code=$?
  [ "$code" = 1 ] && [ ! -s out ] && grep -q "$1" err && return
  echo "expected a refusal with $1, but it exited with $code: $(cat err)"
  exit 1
}

# Each seed of README.md's world of 250 rooms gives a game, and the same one with a warp.
for roaming in 0 1; do
  awk -v dungeons=12 -v rooms=20 -v roaming=$roaming -v ledges=1 -f "$here/big-world.awk" > world
  [ "$(grep -c '^oneway' world)" = 12 ]
  (cat world; echo warp) > warping
  for seed in $(seq 100); do
    "$PROGRAM" world --seed "$seed" > out
    grep -q 'You can now win' out
    "$PROGRAM" warping --seed "$seed" | cmp - out
  done

  "$PROGRAM" world --survey 100 > out
done

# This has 5,200 rooms and 200 ledges, and then a pit as well.
awk -v dungeons=200 -v rooms=25 -v roaming=1 -v ledges=1 -f "$here/big-world.awk" > world
"$PROGRAM" world --seed 1 > out
grep -q 'You can now win' out
printf '%s\n' 'item Ladder' 'room Pit' 'oneway D199R24 to Pit' 'oneway Pit to Road0 needs Ladder' >> world
expect_refusal "there's a trap: .* 'D199R24 to Pit'"

# README.md gives this as the limit.
awk -v routes=17 -f "$here/routes.awk" > world
"$PROGRAM" world --seed 1 > out
awk -v routes=18 -f "$here/routes.awk" > world
expect_refusal "couldn't settle whether 'Top to Bottom' is a trap"
