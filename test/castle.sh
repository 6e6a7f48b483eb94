#!/bin/sh
# Checks that the built program, $PROGRAM, gives varied games for seeds 1 to 100 at the default
# effort, for a castle of up to 25 levels.
. "$(dirname "$0")/helpers.sh"

castle() { generate castle levels="$1" step="$2" last="$3"; }

for step in 5 7; do
  for last in 0 1; do
    for levels in 2 12 25; do
      castle "$levels" $step $last > world
      echo "levels=$levels step=$step last=$last"
      expect_exit 0 world --survey 100
    done

    # There's no choice if no Star is spare and the tools come last.
    expected=$((step == 7 && last == 1 ? 1 : 20))
    games=$(for seed in $(seq 20); do "$PROGRAM" world -s "$seed" | sed 1d | cksum; done | sort -u | wc -l)
    [ "$games" -eq $expected ] || fail "$games different games"
  done
done

# With no Star to spare, each tool has to be in its own level, but may be in any of its chests.
castle 25 7 0 > world
expect_exit 0 - --survey 100 < world
[ "$(awk '/^Tool/ && $3 == 8' out | wc -l)" -eq 25 ]
