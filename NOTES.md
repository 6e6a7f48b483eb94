# Notes

## Open questions about the spec
None.

## Rules that must always hold
1. However I spend my small keys, I can still reach the goal and collect every item, the filler
   included, without going backwards through a one-way door. So a chest stays empty if it can't be
   reached, or if some order of keys shuts it off for good. A world is refused if that leaves too
   few chests for its items.
2. Every item is in exactly one chest. An item with three copies is in exactly three.
3. No item, not even the filler, is in a chest that's forbidden to it.
4. If I follow the guide, each wave needs only items from earlier waves, and I never spend a key
   that I don't have. So no item is locked behind itself. No guide goes backwards through a one-way
   door.
5. The same world and seed give my friend the same game from the same version of the program, and
   more effort never changes it.
6. A line with a mistyped rule in a name or a stray `#`, as README.md defines those, never gives a
   game or a survey. The message has the line's number, the word at fault and what to write.
7. In an accepted world without `warp`, wherever I get to, I can walk back to the start.
8. A world that gets a game without its `filler` line gets one with it, at the same effort and with
   no other item moved. The line changes nothing in a survey.

## Other rules

### The world's file
- Two rooms may have any doors between them, of either kind, but a door can't lead back to its own
  room. A room that can never be reached isn't a mistake.
- Items, rooms and chests share one set of names, which are case-sensitive. A line may use a name
  that's declared further down.
- Any kind of space separates words, such as a no-break space. A name may have invisible characters,
  but it's a mistake to have one in a count or a reserved word, or by itself. So is a mark that sets
  the direction of text, even in a name, and a line break other than LF or CR LF, even in a comment.
  Invisible characters don't hide a mistyped rule.
- A key can't be part of a need, since a player may have spent it. A need can't ask for more copies
  than the world has, or nest parentheses 200 deep.

### Games
- A player may waste a key on any lock that they can stand at with its need met, even if they've
  already been on both sides. The guide never does.
- A guide takes everything that it can in each wave, and goes on past the goal until it has every
  item.

### Refusals
- A seed is also given up on once the search has gone through 128 times `--effort` chests and locks
  between its tests. Each try goes through them all, and so may an item that has to move another.
- A try that's cut off at twice the effort ends the seed, even if it would have given a game. If it
  was the first, the refusal says "The effort ran out during the first try".
- A refusal that tells of a stranded player lists an unlocked door only if it takes the same key as
  a door that they have no key for. Both lists are in the file's order, and after ten doors a list
  ends with ` and N more`.
- If any seed of a survey is refused, it reports the lowest such seed and prints no figures.
- A trap counts even if no game could have that mix of items, or keys for those locks. It's reported
  before any other reason to refuse a world, and only one is named. Its message lists the items that
  the player carries, and not the locks that are open.
- Looking for traps takes nothing from a seed's effort, and isn't counted in a survey's tests. So an
  accepted world has the same output with or without `warp`.
