#!/bin/sh
# Checks that the built program, $PROGRAM, still gives the games and surveys that it used to. A
# change that's meant to give a seed another game has to renew these checksums.
. "$(dirname "$0")/helpers.sh"

expect_checksum() {
  expected=$1
  shift
  expect_exit 0 "$@"
  [ "$(cksum < out)" = "$expected" ] || fail "the output has changed for: $*"
}

generate big-world dungeons=12 rooms=20 roaming=0 > kept.world
generate big-world dungeons=12 rooms=20 roaming=1 > roaming.world
generate big-world dungeons=24 rooms=16 roaming=1 > double.world
generate big-world dungeons=60 rooms=25 roaming=0 > large.world
cp "$here/../examples/island.world" .

expect_checksum '3021049954 28342' kept.world --seed 7
expect_checksum '2993616643 3667' kept.world --survey 1000
expect_checksum '4290640505 3623' roaming.world --survey 1000
expect_checksum '2389626258 6706' double.world --survey 100
expect_checksum '2469104431 16240' large.world --survey 20
expect_checksum '1833332849 1462' island.world --survey 100000
