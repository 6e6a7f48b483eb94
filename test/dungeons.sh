#!/bin/sh
# Checks that the built program, $PROGRAM, gives a game for seeds 1 to 100 at the default effort,
# with up to twelve dungeons in which a key can be wasted.
. "$(dirname "$0")/helpers.sh"

for keys in 1 2; do
  for dungeons in 1 2 3 4 5 6 7 8 9 10 11 12; do
    for spare in 0 1 $((dungeons / 2)) $dungeons; do
      generate dungeons dungeons=$dungeons keys=$keys spare=$spare > world
      echo "$dungeons dungeons, $keys keys each, $spare spare chests"
      expect_exit 0 world --survey 100
    done
  done
done
