# Reviews

## 2027-01-07, at 9691eb7

Two bugs, both of time. I saw no panic, and no wrong game for a world as it was read.

### Bug 1: one game of a 63-room world takes five minutes and 4 GB
Each of twelve optional caves has two keys of its own, four locked nooks, and a locked shortcut that
needs the Hook. The goal is behind either of two Gold doors, and the Gold key is at the start.

    awk -v n=12 'BEGIN {
      print "key Gold only in Hall\nitem Hook only in Throne\nstart Hall\ngoal Throne"
      print "room Hall\nchest Urn\nroom Yard\nroom Throne\nchest Hoard\ndoor Hall to Yard"
      for (d = 1; d <= n; d++) {
        print "key 2 Key" d " only in Cave" d "\nroom Cave" d "\nchest Box" d "\nchest Pot" d
        print "door Hall to Cave" d "\ndoor Cave" d " to Yard needs Hook spends Key" d
        for (i = 1; i <= 4; i++)
          print "room Nook" d "x" i "\ndoor Cave" d " to Nook" d "x" i " spends Key" d
      }
      print "door Hall to Throne spends Gold\ndoor Yard to Throne spends Gold"
    }' > tmp/caves.world
    tmp/main tmp/caves.world --seed 1

**Right:** a game within seconds. `--survey 1000` shuffles this file in 0.01 s, at 45 tests a seed.
With its last two lines moved to the top, the same world gives a game in under 0.01 s. README.md says
that checking a game adds about a tenth, and its example of a bad case is "1.3 s or more".

**Seen:** nothing is printed for 315 s, and then the game. Each cave multiplies the time and the
memory by four or so. A low `--effort` doesn't stop it: nine caves were run with `--effort 100`.

| Caves | 9 | 10 | 11 | 12 |
|-|-|-|-|-|
| Time | 3 s | 16 s | 65 s | 315 s |
| Memory | 65 MB | 236 MB | 1 GB | 4 GB |

### Bug 2: the filler's "fixed limit" can take minutes
Take `wings 40` from test/filler.sh, and move its Safe to the end of a passage with no locks or needs:

    { wings 40 | grep -v 'chest Safe'
      awk -v n=200 'BEGIN {
        for (i = 1; i <= n; i++) print "room P" i "\ndoor " (i > 1 ? "P" (i - 1) : "Vault") " to P" i
        print "chest Safe\nfiller Penny"
      }'
    } | tmp/main - --seed 1

**Right:** the game within a few seconds. README.md says that this search has a fixed limit, and that
with too many wings "the vault is left empty after 3 s". Its other times, up to 5,200 rooms, are less.

**Seen:** the same warning and empty Safe, but after 31 s for these 282 rooms, and over two minutes
with `n=1000`. It takes 2 s without the passage, and the longer world takes under 0.01 s without the
filler.

### Known gaps that could hurt, for the owner to decide
- **A misspelled rule can still give a game that can't be won.** In examples/crypt.world, write the
  Cellar's line as `chest Cellar neds Lamp`, `chest Cellar needs:Lamp` or `chest Cellar [needs Lamp]`,
  which copies the brackets of README.md's table. Seed 3 puts the Lamp in the Cellar, with no warning.
  README.md says that other misspellings aren't caught, but the last two spell `needs` correctly.
- **The order of the lines can decide whether an easy world is refused.** Take bug 1's world with
  `n=8`, and drop the lines with `needs Hook`. It has only one placement, which is safe, yet seed 1 says
  "found no safe placement". With the Gold doors at the top it gets a game at once. README.md warns
  that harmless choices multiply, but doesn't say that moving a line can help.
- **A small world can reach the filler's limit.** `wings 20`, with 42 rooms, leaves the Safe empty
  though every game opens it. So the ticket's "each spare chest that can take it" isn't met there. Six
  copies of one random dungeon of eight rooms left 15 chests unsettled, where four copies left none.
  The warning names only the first chest, and no option tries harder. Under 1 in 500 of my larger
  random worlds reached the limit.

### What else I tried, and found right
- About 79,000 random worlds of up to ten rooms, with one-way doors, warps, nested needs, `only in`
  and `forbids`, against a separate player who tries every order of keys. For the 40,000 that got a
  game, I compared the counts, the forbidden chests, exactly which chests get the filler, the game at
  more effort, and a survey's waves with the guide's. Traps were compared with trying every mix of
  items, for up to six locks. Random placements found no safe one that the default effort missed.
- Over 100,000 larger worlds of up to 400 rooms, for panics and time alone.
- Chains of 5,000 locks or tools, 100,000 chests, a need of 6,000 items, parentheses 198 to 5,000
  deep, and worlds on each side of 64, 128, 512 and 1,536 doors or chests.
- Some 40 odd or mistyped lines, huge counts, CR LF, an empty file, a folder, a world given twice, the
  program's own output as a world, a full disk, and the extreme seeds and efforts.
