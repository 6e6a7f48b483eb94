import random
import ./parse { parse }
import ./samples
import ./shuffle { Shuffler }

// Checks one of a message's lists against the doors that belong in it.
fn expect_list(list: Str, world: World, is_wanted: fn(DoorId) -> Bool) {
  wanted = List<DoorId>.filled_by(world.doors.size, id => id).filter(id => is_wanted(id))
  (named, more) = list.cut_text(" and ")
  doors = named.split_text(", ")
  expect 1 <= doors.size <= 10
  for at, door in doors {
    listed = world.doors[wanted[at]]
    expect door == "'{world.rooms[listed.from]} to {world.rooms[listed.to]}'"
  }

  expect doors.size == min(wanted.size, 10)
  expect (more else "0 more") == "{wanted.size - doors.size} more" and more != "0 more"
}

fn expect_reason(world: World, outcome: GaveUp) {
  :stranded(opened, blocking) = outcome.setback else panic("it's about a stranded game")
  message = gave_up(world, outcome)
  game = message.cut_text(". In one try, a player who unlocks ").1 else panic("it has a reason")
  (unlocked, some(locked)) = game.cut_text(" has no key for ") else panic("it has two lists")
  expect_list(locked, world, id => blocking.has(id))
  expect_list(unlocked, world, id => {
    opened.has(id) and blocking.any(other => world.doors[other].key == world.doors[id].key)
  })
}

test "a refusal lists the doors whose keys ran out, in the file's order and up to ten" {
  var rng = random.new(1), long_lists = 0
  for _ in 0..300 {
    world = samples.random_world(edit rng, samples.large)
    locks = List<DoorId>
      .filled_by(world.doors.size, id => id)
      .filter(id => world.doors[id].key is not none)
    share = rng.float()
    blocking = locks.filter(_ => rng.chance(share * share))
    opened = locks.filter(id => not blocking.has(id))
    if not opened.any(id => blocking.any(other => world.doors[other].key == world.doors[id].key)) {
      continue
    }

    expect_reason(world, GaveUp { seed: 1, tests: 1, setback: :stranded(opened, blocking) })
    long_lists += Int(opened.size > 10 and blocking.size > 10)
  }

  expect long_lists > 20
}

test "each refusal that the search comes to lists the right doors, and neither list is empty" {
  var rng = random.new(2), refusals = 0
  for _ in 0..600 {
    world = samples.random_world(edit rng, samples.middling)
    shuffler = Shuffler(world) catch _ { continue }
    _ = shuffler.shuffle(rng.next(), 200) catch outcome {
      if outcome.setback is :stranded(_, _) {
        expect_reason(world, outcome)
        refusals += 1
      }

      continue
    }
  }

  expect refusals > 20
}

test "a warning names the first chest that was left empty, and counts the rest" {
  world = parse(samples.two_doors)
  reason = "there were too many ways to spend the keys to try them all"
  expect left_empty(world, []) is none
  expect left_empty(world, [2]) == "left 'Shelf' empty: {reason}"
  expect left_empty(world, [2, 3]) == "left 'Shelf' and 1 more empty: {reason}"
}
