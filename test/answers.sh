#!/bin/sh
# Checks that the built program, $PROGRAM, still gives the games and surveys that it used to. A
# change that's meant to give a seed another game has to renew these checksums.
set -eu

here="$(dirname "$0")"

expect_checksum() {
  expected=$1
  shift
  "$PROGRAM" "$@" > out
  [ "$(cksum < out)" = "$expected" ] || { echo "the output has changed for: $*"; exit 1; }
}

awk -v dungeons=12 -v rooms=20 -v roaming=0 -f "$here/big-world.awk" > kept.world
awk -v dungeons=12 -v rooms=20 -v roaming=1 -f "$here/big-world.awk" > roaming.world
awk -v dungeons=24 -v rooms=16 -v roaming=1 -f "$here/big-world.awk" > double.world
awk -v dungeons=60 -v rooms=25 -v roaming=0 -f "$here/big-world.awk" > large.world
cp "$here/../examples/island.world" .

expect_checksum '3021049954 28342' kept.world --seed 7
expect_checksum '2993616643 3667' kept.world --survey 1000
expect_checksum '4290640505 3623' roaming.world --survey 1000
expect_checksum '2389626258 6706' double.world --survey 100
expect_checksum '2469104431 16240' large.world --survey 20
expect_checksum '1833332849 1462' island.world --survey 100000
