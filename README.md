# Shuffled Treasure, Winnable World

Replaying an adventure game is more fun when its tools and keys have moved. `treasure` is a command
that moves them for you. You list the game's rooms, chests and doors in a text file, and it puts
each item in a new chest. The player can still reach the goal and every item, however they spend
their small keys. If it can't find such a placement, it refuses the world and says why.

## Shuffling a world

This world is in examples/crypt.world. Its keys are used up by the doors that they open.

    item Sword
    item Lamp
    item Heart
    key 2 Bone Key

    room Village
      chest Well
      chest Attic
      chest Cellar needs Lamp forbids Heart
    room Crypt
      chest Urn
    room Ossuary
      chest Coffin
    room Throne

    door Village to Crypt needs Sword or Lamp
    door Crypt to Ossuary spends Bone Key
    door Ossuary to Throne needs Lamp spends Bone Key

    start Village
    goal Throne needs Sword

Build the program, and shuffle that world with seed 1:

    stet build -o tmp/treasure
    tmp/treasure examples/crypt.world --seed 1

It prints where each item went, and then a spoiler guide. Each wave of the guide needs only items
from earlier waves.

    Seed 1

    Placement
      Village
        Well    Lamp
        Attic   Bone Key
        Cellar  Sword
      Crypt
        Urn     Heart
      Ossuary
        Coffin  Bone Key

    Spoiler guide
      Wave 1
        Take Lamp from Well in Village
        Take Bone Key from Attic in Village
      Wave 2
        Go from Village to Crypt, using Lamp
        Spend Bone Key to go from Crypt to Ossuary
        Take Sword from Cellar in Village, using Lamp
        Take Heart from Urn in Crypt
        Take Bone Key from Coffin in Ossuary
      Wave 3
        Spend Bone Key to go from Ossuary to Throne, using Lamp
        You can now win in Throne, using Sword

A step starts from any room that the player has entered. The walk or warp back to it isn't listed.

To see how a world tends to play, survey many seeds:

    tmp/treasure examples/crypt.world --survey 1000

It prints how long the games are, and where each item tends to be. A reachability test, which works
out how far a player can get, is the program's unit of work.

    Seeds shuffled: 1,000
    Reachability tests: 9,478

    First wave with the goal in reach
        3   39.9%  ####################
        4   45.3%  #######################
        5   14.8%  ########

    Item      Mean wave  Chests seen in  Likeliest chest
    Sword           1.6               5  Cellar (23.9%)
    Lamp            1.4               4  Well (34.7%)
    Heart           1.7               4  Urn (34.2%)
    Bone Key        2.1               5  Cellar (76.1%)

There's a larger world in examples/island.world, and one with one-way doors in examples/falls.world.

## What you can rely on

These hold for every game that's printed:
- **It's proved** that each item is in exactly one chest, and never in one that's forbidden to it.
  It's also proved that each step of the guide needs only items from earlier waves, and that a world
  without `warp` has no [trap](#traps), such as a drop with no way back.
- **It's checked on every run, by a check that's proved,** that no order of spending keys can strand
  the player, and that the guide reaches the goal and every item.

It's **only tested** that your file is read as you meant it, and that a world which has a safe
placement gets one. A hard world may be refused, as [Limits](#limits) describes. A survey skips the
proved check, so its figures are only tested too.
[What's proved, checked and tested](#whats-proved-checked-and-tested) has the detail.

## Options

| Option | What it does |
|-|-|
| `--seed N` | The same world and seed give the same game. Without it, a seed is chosen and printed. |
| `--survey N` | It shuffles N seeds on all cores, starting at `--seed` or else 1, and prints their figures. |
| `--effort N` | It gives up on a seed after about N reachability tests, or as much other work. It never makes more than 2N, or 20,000 if that's more. Looking for traps may take as much again. The default is a million. |

A world of `-` is read from standard input. The exit code is 1 if the world is refused, 2 for a
mistake in the file or the options, and 3 if the output couldn't be written.

## Writing a world

| Line | What it declares |
|-|-|
| `item [COUNT] NAME [only in PLACE, …]` | A tool or a treasure, which is kept. A place is a room or a chest. |
| `key [COUNT] NAME [only in PLACE, …]` | A small key, which is used up. |
| `filler NAME` | A treasure with no count. One copy goes in each spare chest that can take it. |
| `room NAME` | A room. |
| `chest NAME [needs NEED] [forbids ITEM, …]` | A chest in the last room above it. Without a filler, spare chests are left empty. |
| `door ROOM to ROOM [needs NEED] [spends KEY]` | A door that works both ways, and stays open once a key is spent on it. |
| `oneway ROOM to ROOM [needs NEED] [spends KEY]` | A door that's passed, and unlocked, only from the first room. A guide marks it with `(one way)`. |
| `start ROOM` | Where the player begins. |
| `goal ROOM [needs NEED]` | Where the player wins. |
| `warp` | The player can return to the start at any time, and keeps every item and opened lock. |

Square brackets in that table mark the optional parts of a line, and aren't typed.

A need joins items with `and`, `or` and parentheses, as in `3 Star Shard and (Bow or Fire Rod)`.
`and` binds more tightly. Names may have spaces, but can't begin with a number or include the
lower-case words `and`, `or`, `to`, `needs`, `spends`, `forbids`, `only` or `in`.

`#` begins a comment. After other text, it needs a space before it, and a space or the line's end
after it, so `chest Crate #1` is a mistake.

So that a mistyped rule isn't taken for part of a name, it's a mistake for a name to have `need`,
`needs`, `require`, `requires`, `forbid`, `forbids` or `only in` with a word before it and a word
after. Capitals don't matter, nor does a colon at the end of the word. `Hour of Need` and `Old
Needle Tower` are names. **Other misspellings aren't caught:** `chest Cellar neds Lamp` is a chest
that needs nothing.

### A filler for the spare chests

With `filler Copper Coin` anywhere in the file, the other items go just where they would without it.
Then a Copper Coin goes in each spare chest that can take one, which may be none. The guide takes
them like any other item, and a survey leaves them out. It's a mistake to have a second filler, to
give it an `only in` or any count, or to name it after `needs` or `spends`.

A player has to be able to collect every item, so a spare chest stays `(empty)` if it can't be
reached, or if some way of spending the keys shuts it off for good. So does one that `forbids` the
filler.

With several kinds of key and too few for their locks, it can be hard to tell whether a chest can be
shut off. The search for that has a fixed limit, so that `--effort` can't change a game. If it runs
out, the game is printed with that chest empty, the exit code is 0, and standard error has:

    treasure: left 'Safe' empty: there were too many ways to spend the keys to try them all

### Traps

Without `warp`, a world must have no trap. Suppose that the player carries any mix of the tools and
treasures, and that any of the locks are open. If they could then walk from the start to some room,
but not back without opening a chest or a lock, that's a trap. So a pit whose way out needs the Rope
is one, even if the Rope may be in the pit, unless every way in needs the Rope too. The goal's room
is no exception.

examples/falls.world has ledges and no trap. Take `needs Rope` off the drop into its sinkhole, and
it's refused for every seed:

    treasure: there's a trap: a player who carries Pick can go through 'Rim to Sinkhole', and can't
    walk back to the start. To mend it, add a way back, or a 'warp' line

A world is also refused if the program can't tell, within `--effort`, whether it has a trap.

## Limits

These figures were measured at the default effort unless they give another. **A dagger (†) marks
those from worlds that the project has no generator for,** so they can't be measured again from
what's here. The other worlds come from the awk programs and scripts in test/, from tools/worlds or
from src/samples.tests. For example, these write a world of 250 rooms and a castle:

    awk -v dungeons=12 -v rooms=20 -v roaming=0 -f test/big-world.awk > tmp/big.world
    stet run tools/worlds/main.stet -- castle 25 7 > tmp/castle.world

### Speed

| World, on four cores | Seeds | Tests | Time | Memory |
|-|-|-|-|-|
| The island | 500,000 | 26 million | 1.3 s | 3 MB |
| 250 rooms and 60 locks, with the keys kept in their dungeons | 20,000 | 7 million | 0.7 s | 4 MB |
| The same, with the keys anywhere (`roaming=1`) | 20,000 | 11 million | 0.9 s | 4.5 MB |
| Either of those, with a ledge in each dungeon (`ledges=1`) | 20,000 | The same | Up to an eighth more | |
| 5,200 rooms and 1,200 locks | 1 | | 0.1 to 0.2 s | 14 MB |

A large world that can't work may spend its effort between the tests, and so give up after fewer of
them. At 5,200 rooms, giving up takes from 1 to 30 s. A test is slower where the rooms are all in a
row. A `tower` of 5,000 floors, each with its own key, is refused after about 20 s, and half of that
passes at any effort.

The proved check of a game doesn't count toward `--effort`. It adds about a tenth to the time for
one seed, but more where there are very many sets of doors. For a `hub` of 18 locks, 0.3 s becomes
1.3 s or more.

### Finding a game

A placement that hasn't been explored in full is never accepted. So "found no safe placement" means
just that, and more effort may still find one.

**Many locks for one key.** The sets of doors can double with each such lock, if there's no room for
the keys ahead of them. The effort runs out past about 18, as in a `hub`.

**Optional caves.** Keys that only open empty rooms don't multiply like that. Up to 200 caves
(`samples.caves`), each with two keys and four locked nooks, and with or without a locked shortcut,
got their game in under 0.1 s. They did so for each of 100 orders of the lines†. If each cave's key
could also lead to an item or the goal, the choices do multiply, and the order of the doors may
decide whether the effort is enough.

**Tools that come too early.** Some dungeons are only safe if a tool is found late, since it opens a
way to waste a key. Keeping the tool behind its lock with `only in` saves the search from finding
that out.

| World | Gets a game |
|-|-|
| 12 `balconies`, with one key each or two, and with or without spare chests | For seeds 1 to 100, which take 0.05 s together |
| 200 of those | For seeds 1 to 100. With two keys each, 300 work for the four seeds tried, and 400 are refused |
| 12 of those with one key, added to either world of 250 rooms† | For seeds 1 to 1,000 |
| 484 random dungeons of 3 to 5 rooms and 2 to 5 locks, each repeated 4 times† | All of them, for seeds 1 to 10 |
| The same, each repeated 6, 8, 10 or 12 times† | 482, 474, 461 or 445 of them, for all ten seeds |

The random dungeons were picked to be hard, and have as many items as they can hold. Many that fail
leave the player a harmless choice of doors in every dungeon, and the sets of doors then multiply.
So a world may still be refused though each of its dungeons is accepted alone.

**Few chests to spare.** Without keys nobody can be stranded, but a game is hard to find when the
doors ask for nearly all that the chests before them can hold. It's hardest where a side room looks
worth opening, but takes up chests that are needed many levels later. It helps to keep that room's
tools in late chests with `only in`.

| World, with no keys | Gets a game |
|-|-|
| A `castle` of up to 25 levels, with or without spare Stars, and with the tools anywhere or in the last chests | For seeds 1 to 100, in 0.1 s each |
| The same with 100 levels | For seeds 1 to 100, in 0.2 s each |
| The same with 400 levels | For the eight seeds tried, in 2 s each. **1,000 levels are refused** |
| 1,000 random worlds of 25 or 50 levels, each built round a placement that fills every chest (`samples.planted_world`) | 995 of them, for seed 1 |

Three of those limits are promises. Each seed from 1 to 100 has to give a game for:
- up to twelve dungeons in which a tool can come too early
- a castle of up to 25 levels, with games that vary wherever there's a choice
- twelve optional caves with their lines in any order, within a second.

### Placing a filler

| World | Time that a filler adds |
|-|-|
| 5,200 rooms, 1,200 locks and 3,567 spare chests (test/filler.sh) | 0.1 s |
| The same, with a key too few, or two†, in each dungeon | 0.4 to 0.9 s |
| A hall with 1,200 locked rooms, and a key too few† | 0.2 s |
| Gold keys for half of N wings, each with a lock that could waste one of a vault's iron keys (test/wings.awk) | 1.7 s for **up to 18 wings**. With more, the vault is left empty after 3 s |
| 40 wings, with the chest at the end of a passage of 200, 1,000 or 5,000 rooms | It's left empty after 2 to 3 s |
| 40 wings, with 300 locked rooms in a row, a chain of 3,000 tools or 400 more kinds of key (test/filler-limit.sh) | It's left empty after 2 to 4 s |
| 150 random worlds of 30 to 250 rooms, with half of the doors locked and up to five kinds of key† | Up to 1.2 s. Three, all of 250 rooms, reached the limit |

### Ruling out traps

The work can double with each separate way back that takes several tools, when it's only what the
ways in took that makes one of them sure to be open.

| World, with no trap | `--effort` that settles it |
|-|-|
| 250 rooms, with a ledge from each dungeon's last room to its first | 100 |
| 5,200 rooms, with 200 such ledges | 10,000 |
| The same, with each door that has no lock written as a `oneway` each way† | The default |
| 5,400 random ledges, one at a time, in grids of up to 256 rooms and 100 tools. Most were traps† | 100,000 |
| One ledge with N routes up to it and N back, each needing two tools of its own (test/routes.awk) | The default, **up to 17 routes** |
| A way in and a way back that both need any of N pairs of tools† | The default, up to 17 pairs |
| A ring of N one-way doors that all need `Boat or Raft`† | The default, up to about 500 doors |

Giving up took 4 s or less. It took 540 MB for a pit with 5,000 ways in and out†.

## How it works

| In src/ | What they do |
|-|-|
| parse, line, world | Read the designer's file. |
| rules | Say what it means that nobody is stranded, and what a trap is. |
| traps, blame, walk | Rule out traps, or find one and boil it down to a door and the items that it takes. |
| layout, chart, bits, reach | Merge the rooms that have open two-way doors between them, compile the needs into bitmasks, and test reachability on all the doors and chests at once. |
| plan, outfit, prices | Work out what's the same for every seed, such as how many keys make a lock safe to open. |
| shuffle | Run the search for a seed, and have the referee confirm its game. |
| search, attempt, meter, patience | Fill, explore, and repair the placement until nobody is stranded, or the effort is spent. |
| placer, order, ladder, placement | Fill the chests, with each item in one that can be reached without it. |
| pioneering, pioneer, seating | If that keeps failing, open the world up from the start instead, and keep what each step takes in the chests before it. |
| explore, outlook, seen | Look through the sets of opened doors for one that strands the player. Keys that lead to nothing are left until last. |
| mend, delay | If the first tries fail, repair one placement a kind of key at a time, and move a tool that lets a key be wasted to where it comes too late for that. |
| inquiry, player, fences, marks, budget | Play every order of the locks without the masks, for the referee or the filler. Their lemmas are in proofs/. |
| referee, idle | Judge a game that's to be printed, by an inquiry into whether it's always won. |
| filler/ | Put the filler in the rooms that every game enters. Counting locks settles most of those, a game that avoids a room rules it out, and an inquiry settles the rest. Nothing here judges a game. |
| guide, tour, atlas | Play one game in waves. |
| survey, waves, sightings | Run many seeds, and count each item's waves and chests without writing the guides. |
| spoiler, report, main | Read the options, and print the results. |

The search is built four times, for sets of four widths, and a world gets the narrowest that it
fits. The widest has no limit. Few reachability tests start from nothing: most go on from an earlier
one, or already have their answer. They all count alike, toward `--effort` and in a survey's total.

`stet prove` proves the claims, and `stet test --thorough --scripts` runs the tests and the scripts.
The slow players in model.tests, stepwise.tests and printout.tests, and the search in plain.tests,
look like the code that they check. They have to stay separate from it.

## What's proved, checked and tested

Two parts of the program judge whether a player can be stranded. The *explorer* is the search's
quick judge, and is only tested. The *referee* is proved, and judges a game again before it's
printed.

No proof below covers these:
- **Reading the file is only tested,** so each rule is about the world as it was read. Random worlds
  are written out, and have to be read back the same. With a stray `#`, or one of the mistyped rules
  that "Writing a world" lists, they have to be refused.
- **Walking back is only tested.** The rules take it that the player can return to any room that
  they've entered, by way of the start. On small worlds, a player who's in one room at a time plays
  every game, and is never stuck.
- **Time and memory aren't proved.** The referee has no limit on either, whatever `--effort` is.
  It's only tested that it has no more positions to try than the search had tests, and that the
  filler's search gives up in time.

### Effort
- **Proved:** a seed's count of reachability tests is at most twice `--effort`, or 20,000 if that's
  more, whether or not it gets a game.
- **Only tested:** that the count has every test in it. It's compared with the plain search's.

### Traps
- **Proved:** no game or survey is printed for a world that has a trap and no `warp`.
  src/rules.stet says exactly what a trap is.
- **Only tested:** that a world with no trap is let through, and that a trap's message has the right
  door and no item too many. On small worlds, that's compared with trying every mix of items and
  locks.

### A printed game
The claim on `run`, in src/main.stet, ties these to the text that's printed.

**Proved:**
- Every copy of every item is in exactly one chest, and none is in a chest that's forbidden to it.
- Each step of the guide starts from a room that the player has entered, and needs only items from
  earlier waves. It never goes backwards through a one-way door, never spends a key that wasn't
  found in an earlier wave or is already spent, and never takes from a chest twice, or takes
  anything but what the placement has in it.
- The page has a line for each chest, with its item, and a line for each step, in order and under
  its own wave.

**Checked on every run, by a check that's proved.** If one of these failed, the program would panic
and print no game.
- However the player spends the keys, even on doors that lead nowhere new, they can reach the goal
  and every item, opening each one-way door only from its first room. src/rules.stet says exactly
  what that means. The referee checks it, and takes nothing on trust from the search.
- The guide reaches the goal and takes every copy of every item.

**Only tested:**
- The tools that a step names after "using". A player who has only the printed page follows it with
  just those.
- That a game is found at all, since a program that refused every world would keep the rules above.
  On tiny worlds that's compared with trying every placement. Worlds of up to twelve dungeons in
  which a key can be wasted, and that are known to have a safe placement, have to get one. So do
  castles, optional caves in any order, and all but one of 120 keyless worlds that were built round
  a placement.
- That neither check panics. The referee has to agree with a plain player who tries every order on
  small worlds, and with the explorer on larger ones.
- That a seed repeats, and that more effort doesn't change its game.
  test/answers.sh has checksums of a game and some surveys.

### A filler
The rules for a printed game cover the filler too, as an item with as many copies as were placed.

- **Proved:** the filler is only in chests that the shuffle left empty, that don't forbid it, and
  that the player can open however they spend the keys. The last rests partly on a check as it runs.
  If that failed, the program would panic and print no game.
- **Partly proved:** adding a filler moves no other item. It's proved that filling the spare chests
  moves nothing. That a seed is shuffled the same way with and without the line is only tested.
- **Only tested:** that every spare chest that can take the filler gets a copy, unless a warning
  says otherwise. On small worlds, that's compared with trying every order of keys.
- **Only tested:** that a world which gets a game without the line gets one with it, and that the
  line changes no refusal or survey.

### A survey
A survey calls no referee and writes no guides, so less is proved of it.

- **Proved:** each of its games has every copy of every item in exactly one chest, and none in a
  chest that's forbidden to it.
- **Checked on every seed:** the placement is the one that the explorer accepted, and one game of it
  reaches the goal and every item. These checks aren't proved.
- **Only tested:** that no order of keys strands the player, which here rests on the explorer. One
  explorer judges many placements, with the fill's prices and with random ones. Its verdicts are
  compared with the plain player's on small worlds, and with the referee's on up to 250 rooms.
- **Only tested:** the waves and the other figures, which are compared with those of the same seeds'
  guides, in sets of each width.

### The masks
The search rewrites each need in a simpler form, and turns that into bitmasks. A long need is split
up, with a hidden item standing for each part.

- **Proved:** the simpler form asks for just what the designer wrote, provided that the player holds
  each hidden item exactly when its part is met.
- **Only tested:** handing out the hidden items, making the masks, merging rooms, and the
  reachability test. They're compared with the plain player.
- **Only tested:** that the search's shortcuts change nothing. src/plain.tests has a plain search,
  which makes each test afresh and without masks. For sets of each width, the program has to give
  the same placement or refusal, after as many tests.

The wording of a survey and of the error messages is only tested.
