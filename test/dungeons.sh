#!/bin/sh
# Checks that the built program, $PROGRAM, gives a game for seeds 1 to 100 at the default effort,
# with up to twelve dungeons in which a key can be wasted.
set -eu

generator="$(dirname "$0")/dungeons.awk"

for keys in 1 2; do
  for dungeons in 1 2 3 4 5 6 7 8 9 10 11 12; do
    for spare in 0 1 $((dungeons / 2)) $dungeons; do
      awk -v dungeons=$dungeons -v keys=$keys -v spare=$spare -f "$generator" > world
      "$PROGRAM" world --survey 100 > out ||
        { echo "refused: $dungeons dungeons, $keys keys each, $spare spare chests"; exit 1; }
    done
  done
done
