# Reviews

## 2027-01-07, at 9691eb7

Two bugs, both of time. I saw no panic, and no wrong game for a world as it was read.

### Bug 1: one game of a 63-room world takes five minutes and 4 GB
Each of twelve optional caves has two keys of its own, four locked nooks, and a locked shortcut that
needs the Hook. The goal is behind either of two Gold doors, and the Gold key is at the start.

    awk -v n=12 'BEGIN {
      print "key Gold only in Hall\nitem Hook only in Throne\nstart Hall\ngoal Throne"
      print "room Hall\nchest Urn\nroom Yard\nroom Throne\nchest Hoard\ndoor Hall to Yard"
      for (d = 1; d <= n; d++) {
        print "key 2 Key" d " only in Cave" d "\nroom Cave" d "\nchest Box" d "\nchest Pot" d
        print "door Hall to Cave" d "\ndoor Cave" d " to Yard needs Hook spends Key" d
        for (i = 1; i <= 4; i++)
          print "room Nook" d "x" i "\ndoor Cave" d " to Nook" d "x" i " spends Key" d
      }
      print "door Hall to Throne spends Gold\ndoor Yard to Throne spends Gold"
    }' > tmp/caves.world
    tmp/main tmp/caves.world --seed 1

**Right:** a game within seconds. `--survey 1000` shuffles this file in 0.01 s, at 45 tests a seed.
With its last two lines moved to the top, the same world gives a game in under 0.01 s. README.md says
that checking a game adds about a tenth, and its example of a bad case is "1.3 s or more".

**Seen:** nothing is printed for 315 s, and then the game. Each cave multiplies the time and the
memory by four or so. A low `--effort` doesn't stop it: nine caves were run with `--effort 100`.

| Caves | 9 | 10 | 11 | 12 |
|-|-|-|-|-|
| Time | 3 s | 16 s | 65 s | 315 s |
| Memory | 65 MB | 236 MB | 1 GB | 4 GB |

### Bug 2: the filler's "fixed limit" can take minutes
Take `wings 40` from test/filler.sh, and move its Safe to the end of a passage with no locks or needs:

    { wings 40 | grep -v 'chest Safe'
      awk -v n=200 'BEGIN {
        for (i = 1; i <= n; i++) print "room P" i "\ndoor " (i > 1 ? "P" (i - 1) : "Vault") " to P" i
        print "chest Safe\nfiller Penny"
      }'
    } | tmp/main - --seed 1

**Right:** the game within a few seconds. README.md says that this search has a fixed limit, and that
with too many wings "the vault is left empty after 3 s". Its other times, up to 5,200 rooms, are less.

**Seen:** the same warning and empty Safe, but after 31 s for these 282 rooms, and over two minutes
with `n=1000`. It takes 2 s without the passage, and the longer world takes under 0.01 s without the
filler.

### Known gaps that could hurt, for the owner to decide
- **A misspelled rule can still give a game that can't be won.** In examples/crypt.world, write the
  Cellar's line as `chest Cellar neds Lamp`, `chest Cellar needs:Lamp` or `chest Cellar [needs Lamp]`,
  which copies the brackets of README.md's table. Seed 3 puts the Lamp in the Cellar, with no warning.
  README.md says that other misspellings aren't caught, but the last two spell `needs` correctly.
- **The order of the lines can decide whether an easy world is refused.** Take bug 1's world with
  `n=8`, and drop the lines with `needs Hook`. It has only one placement, which is safe, yet seed 1 says
  "found no safe placement". With the Gold doors at the top it gets a game at once. README.md warns
  that harmless choices multiply, but doesn't say that moving a line can help.
- **A small world can reach the filler's limit.** `wings 20`, with 42 rooms, leaves the Safe empty
  though every game opens it. So the ticket's "each spare chest that can take it" isn't met there. Six
  copies of one random dungeon of eight rooms left 15 chests unsettled, where four copies left none.
  The warning names only the first chest, and no option tries harder. Under 1 in 500 of my larger
  random worlds reached the limit.

### What else I tried, and found right
- About 79,000 random worlds of up to ten rooms, with one-way doors, warps, nested needs, `only in`
  and `forbids`, against a separate player who tries every order of keys. For the 40,000 that got a
  game, I compared the counts, the forbidden chests, exactly which chests get the filler, the game at
  more effort, and a survey's waves with the guide's. Traps were compared with trying every mix of
  items, for up to six locks. Random placements found no safe one that the default effort missed.
- Over 100,000 larger worlds of up to 400 rooms, for panics and time alone.
- Chains of 5,000 locks or tools, 100,000 chests, a need of 6,000 items, parentheses 198 to 5,000
  deep, and worlds on each side of 64, 128, 512 and 1,536 doors or chests.
- Some 40 odd or mistyped lines, huge counts, CR LF, an empty file, a folder, a world given twice, the
  program's own output as a world, a full disk, and the extreme seeds and efforts.

## 2027-01-07, a second review, at 705072e

This one looked where the first didn't: at worlds built round a known answer, at hard and large worlds
that are refused, and at the figures and messages. It found two bugs, and the second is slight. I saw
no panic and no wrong game. The code hasn't changed, so the bugs above are still open.

### Bug 3: a castle of 21 rooms, with no keys at all, is refused
Each level opens off the castle, and takes some Stars and one tool. Any item may be in any chest.

    awk -v n=20 -v step=7 'BEGIN {
      print "item " 7 * n " Star\nroom Castle\nstart Castle\ngoal Level" n "\ndoor Castle to Level1"
      for (i = 1; i <= n; i++) {
        print "item Tool" i "\nroom Level" i
        for (j = 1; j <= 8; j++) print "chest Box" i "x" j
        if (i < n) print "door Castle to Level" i + 1 " needs " step * i " Star and Tool" i
      }
    }' > tmp/castle.world
    tmp/main tmp/castle.world --seed 1

**Right:** a game. Seven Stars and its own tool in each level will do, and nobody can be stranded
without keys or one-way doors. The program itself solves two stricter forms of this world, for seeds 1
to 100, in 0.05 s or less each: one with each `item ToolN only in LevelN`, and one with each door
leading from the level before instead of from the castle. The owner has already called it a fault when
"a small world that works is refused", and asked that README.md give the limits. All of its limits on
finding a game are about keys, so a designer would take this world to be impossible.

**Seen:** exit 1, with "found no safe placement in 1,000,119 reachability tests. No reachable chest was
left for 'Star'". With `--effort 100000000` it's still refused, after 81 s.

| Levels, `n` | 12 | 13 | 14 | 15 | 20 | 25 |
|-|-|-|-|-|-|-|
| Seeds refused, of 1 to 100, with `step=7` | 2 | 12 | 46 | 72 | 100 | |
| With `step=5`, so that two Stars in seven are spare | | | | 1 | 65 | 94 |

One refused seed ends a survey, so even the twelve levels can't be surveyed past seed 29. Ten of 3,000
random keyless worlds of 120 to 250 rooms, each built round a working placement, had such a refusal in
seeds 1 to 8.

### Bug 4: a seed can go on for over a hundred times its `--effort`
Each floor of a tower has one key and two doors to the next, as the island's abbey has for its nave.
The Gold key at the top can be wasted, so it's right to refuse the world.

    awk -v n=5000 'BEGIN {
      print "start Floor0\ngoal Roof\nroom Roof\nroom Nook\nroom Floor0\nchest Mat\nkey Gold"
      for (i = 1; i <= n; i++) {
        print "key Key" i " only in Box" i "\nchest Box" i "\nroom Floor" i
        for (j = 1; j <= 2; j++) print "door Floor" i - 1 " to Floor" i " spends Key" i
      }
      print "door Floor" n " to Nook spends Gold\ndoor Floor" n " to Roof spends Gold"
    }' | tmp/main - --seed 1 --effort 100000

**Right:** a refusal after about 100,000 tests, as README.md and `--help` say.

**Seen:** a refusal after 12,582,578 tests and 36 s, just as at the default effort. With
`--effort 10000`, 500 floors take 131,809 tests, and 250 take 36,969. Few designers would have so many
kinds of key, and at 100 floors it stays near the limit.

### A gap for the owner to decide
- **A name can't have a right-to-left or left-to-right mark** (U+200F, U+200E or U+061C), which pasted
  Hebrew or Arabic often has. The line is refused for "a control character" that the designer can't
  see, though NOTES.md says that a name may have invisible characters.

### What else I tried, and found right
- Twenty forms of the dungeon in which a tool can waste a key, such as with several tools or copies,
  one shared key, or dungeons in a row. Five or twelve of each got a game for seeds 1 to 40.
- 2,700 worlds of up to 80 rooms that were built round a safe placement. The three that were refused
  had many locks for one key, which README.md warns of. Also 400 worlds of 500 to 2,500 rooms, for
  panics and time. The slowest took 21 s.
- 3,000 worlds with keys, of up to 200 dungeons, surveyed on one core and on four with the same
  output. For the 2,306 that were accepted, I compared each figure with the seeds run one at a time,
  and checked that an effort just at or below what a seed needs gives its game or none.
- 40,000 small worlds with one-way doors, against trying every mix of items and locks. Each of the
  29,439 trap messages named a door at which the way back is lost. None listed an item too many,
  leaving aside rooms with twin `oneway` lines, which a message doesn't tell apart.
- Worlds of up to 732 rooms with one kind of key throughout, keys to spare or too few, or their doors
  written as a `oneway` each way, and a fast-travel hub with 30 stops.
- A world reached through links, a pipe or a name that isn't UTF-8, closed input and output, and names
  in other scripts.
