#!/bin/sh
# Checks that the built program, $PROGRAM, gives varied games for seeds 1 to 100 at the default
# effort, for a castle of up to 25 levels.
. "$(dirname "$0")/helpers.sh"

for step in 5 7; do
  for tools in '' --tools-last; do
    for levels in 2 12 25; do
      echo "castle $levels $step $tools"
      design castle $levels $step $tools > world
      expect_exit 0 world --survey 100
    done

    # There's no choice if no Star is spare and the tools come last.
    if [ $step = 7 ] && [ -n "$tools" ]; then expected=1; else expected=20; fi
    for seed in $(seq 20); do
      expect_exit 0 world --seed "$seed"
      sed 1d out | cksum > "game-$seed"
    done

    games=$(sort -u game-* | wc -l)
    [ "$games" -eq $expected ] || fail "expected $expected different games, but got $games"
  done
done

# With no Star to spare, each tool has to be in its own level, but may be in any of its chests.
design castle 25 7 > world
expect_exit 0 - --survey 100 < world
[ "$(awk '/^Tool/ && $3 == 8' out | wc -l)" -eq 25 ]
