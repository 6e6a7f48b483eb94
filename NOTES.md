# Notes

## Open questions about the spec
None.

## Rules that must always hold
1. However I spend my small keys, I can still reach the goal and collect every item, without going
   backwards through a one-way door.
2. Every item is in exactly one chest. An item with three copies is in exactly three.
3. No item is in a chest that's forbidden to it.
4. If I follow the guide, each wave needs only items from earlier waves, and I never spend a key
   that I don't have. So no item is locked behind itself. No guide goes backwards through a one-way
   door.
5. The same world and seed give my friend the same game, and more effort never changes it.
6. A line with a mistyped rule in a name or a stray `#`, as README.md defines those, never gives a
   game or a survey. The message has the line's number, the word at fault and what to write.
7. In an accepted world without `warp`, wherever I get to, I can walk back to the start.
8. Adding a filler moves no other item, and changes nothing in a survey.
9. A world that gets a game without its `filler` line gets one with it, at the same effort.

## Other rules
- "Finished" means the goal and every item. A chest that some order of spending keys shuts off for
  good is left empty, and a world that has too few other chests is refused.
- Two rooms may have any doors between them, of either kind, but a door can't lead back to its own
  room.
- Items, rooms and chests share one set of names, which are case-sensitive. A line may use a name
  that's declared further down.
- Any kind of space separates words, such as a no-break space. A name may have invisible characters,
  but it's a mistake to have one in a count or a reserved word, or by itself. So is a mark that sets
  the direction of text, even in a name, and a line break other than LF or CR LF, even in a comment.
  Invisible characters don't hide a mistyped rule.
- A key can't be part of a need, since a player may have spent it. A need can't ask for more copies
  than the world has, or nest parentheses 200 deep.
- Rules 1 and 3 cover the filler, so a spare chest stays `(empty)` if it forbids the filler, can't
  be reached, or can be shut off by some order of keys.
- If that isn't settled after a fixed amount of work, whatever `--effort` is, the chest stays empty
  and a line on standard error says so. That may happen with as few as twenty of README.md's wings.
- A chest may forbid the filler by name. A door can't spend it, and even a count of 1 is a mistake.
- A player may waste a key on any lock that they can stand at with its need met, even if they've
  already been on both sides. For a `oneway`, that's only in its first room. The guide never does.
- A guide takes everything that it can in each wave, and goes on past the goal until it has every
  item.
- A room that can never be reached isn't a mistake. Its chests are left empty.
- A seed is also given up on once the search has gone through 128 times `--effort` chests and locks
  between its tests. Each try goes through them all, and so may an item that has to move another.
- A try that's cut off at twice the effort ends the seed, even if it would have given a game. If it
  was the first, the refusal says "The effort ran out during the first try".
- A new version of the program may give a seed another game.
- At the default effort, seeds 1 to 100 each give a game for up to twelve dungeons in which a tool
  that's found too early lets the player waste a key. So do a keyless castle of up to 25 levels, with
  games that vary wherever there's a choice, and twelve optional caves with their lines in any order,
  within a second. README.md has the limits for other designs.
- A refusal that tells of a stranded player lists an unlocked door only if it takes the same key as
  a door that they have no key for. Both lists are in the file's order, and after ten doors a list
  ends with ` and N more`.
- A survey starts at `--seed`, or else 1. If any seed is refused, it reports the lowest such seed and
  prints no figures.
- A trap counts even if no game could have that mix of items, or keys for those locks.
- A trap is reported before any other reason to refuse a world, and only one is named. Its message
  lists the items that the player carries, and not the locks that are open.
- Looking for traps has an `--effort` of its own, which isn't taken from a seed's or counted in a
  survey's tests. So adding `warp` to a world that's accepted changes none of its output.
