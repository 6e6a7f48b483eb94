#!/bin/sh
# Checks that the built program, $PROGRAM, soon gives up on a large world that can't work. There's
# one for each point at which an attempt can fail: the goal, the first item, the last, and the keys.
. "$(dirname "$0")/helpers.sh"

cpu_seconds=20  # Each of these takes 6 s or less.

expect_to_give_up() {
  echo "$1"
  expect_refusal 'found no safe placement' world --seed 1 --effort 300000
}

# Writes a world of 5,200 rooms with its goal in a room called End, and then these lines.
big_world_with() {
  generate big-world dungeons=200 rooms=25 roaming=1 | sed 's/^goal Road0/goal End/'
  printf '%s\n' 'room End' 'room Nook' "$@"
}

big_world_with 'chest Niche' 'key Last' \
  'door Road0 to Nook spends Last' 'door Nook to End spends Last' > world
expect_to_give_up 'one key too few'

big_world_with 'chest Niche' 'chest Shelf' 'key 2 Last only in Nook' \
  'door Road0 to Nook spends Last' 'door Road0 to End' > world
expect_to_give_up 'keys that are behind their own lock'

big_world_with 'chest Niche' 'item Gem' 'door Road0 to End' > world
expect_to_give_up 'a chest that is needed, in a room with no door'

awk 'BEGIN {
  print "key Key\nitem 4999 Coin\nstart Hall\ngoal End\nroom End\nroom Nook\nroom Hall"
  for (i = 0; i < 5000; i++) print "chest Box" i
  print "door Hall to Nook spends Key\ndoor Hall to End spends Key"
}' > world
expect_to_give_up 'a key that can be wasted, among thousands of treasures'
