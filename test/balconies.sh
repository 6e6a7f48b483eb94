#!/bin/sh
# Checks that the built program, $PROGRAM, gives a game for seeds 1 to 100 at the default effort,
# with up to twelve dungeons in which a key can be wasted on a balcony.
. "$(dirname "$0")/helpers.sh"

for keys in '' --second-key; do
  for dungeons in $(seq 12); do
    for spare in 0 1 $((dungeons / 2)) $dungeons; do
      echo "balconies $dungeons $keys --spare $spare"
      design balconies $dungeons $keys --spare $spare > world
      expect_exit 0 world --survey 100
    done
  done
done
