import random
import ./model
import ./parse { parse }
import ./samples

fn peril_in(world: World, effort: Int = 1_000_000) -> Peril? {
  rule_out_traps(world, effort) catch peril { return peril }
  none
}

// The lines give the doors of a world that starts in the Village.
fn has_trap(lines: [Str]) -> Bool {
  items = "item Rope\nitem Hook\nitem 3 Gem\nkey Key\n"
  rooms = "room Village\nroom Cave\nroom Pit\nroom Tunnel\nstart Village\ngoal Pit\n"
  peril = peril_in(parse(items + rooms + lines.join("\n"))) else return false
  expect peril is :trap(_)
  true
}

test "a pit that needs the Rope is a trap, unless every way into it does too" {
  (drop, climb) = ("oneway Cave to Pit", "oneway Pit to Cave needs Rope")
  expect has_trap([drop, climb, "door Village to Cave"])
  expect not has_trap([drop, climb, "door Village to Cave needs Rope"])
  expect not has_trap([drop + " needs Rope", climb, "door Village to Cave"])
  expect has_trap([drop, climb, "door Village to Cave needs Rope or Hook"])
  expect not has_trap([drop, climb + " or Hook", "door Village to Cave needs Hook or Rope"])
}

test "the way back may need as many copies as the way there, and no more" {
  copies = each(1..=3)
  lines = ["oneway Village to Pit needs 2 Gem", "oneway Pit to Village needs {copies} Gem"]
  expect has_trap([lines[0], lines[1]]) == (copies == 3)
}

test "a lock on the way back is no trouble if every way there passes it" {
  (lock, drop, climb) =
    ("door Village to Cave spends Key", "oneway Cave to Pit", "oneway Pit to Cave")
  expect not has_trap([lock, drop, climb])
  expect has_trap([lock, drop, climb, "oneway Village to Pit needs Hook"])
  expect has_trap([lock, drop, climb + " spends Key"])
}

test "the goal's room is no exception, but one that can't be reached is, and so is any with a warp" {
  expect has_trap(["oneway Village to Pit"])
  expect not has_trap(["door Village to Pit", "oneway Cave to Tunnel", "oneway Cave to Village"])
  expect not has_trap(["oneway Village to Pit", "warp"])
}

test "a trap is found just where trying every mix of items and locks finds one" {
  set_time_limit(120s)
  var rng = random.new(each(0..4)), traps = 0
  for _ in 0..1000 {
    world = samples.maze(edit rng)
    peril = peril_in(world)
    expect peril is not some(:unsettled(_)) and (peril is not none) == model.has_trap(world)
    traps += Int(peril is not none)
  }

  expect 250 < traps < 750
}

// With some locks open, the player gets to the door and back, but not back from beyond it. With any
// one item fewer, they don't get through it.
fn is_told_rightly(world: World, trap: Trap) -> Bool {
  (door, carried) = (world.doors[trap.door], trap.carried)
  door.is_one_way and model.lock_sets(world).any(unlocked => {
    for item, copies in carried {
      if copies == 0 { continue }
      var fewer = copy carried
      fewer[item] -= 1
      if gets_through(world, trap.door, fewer, unlocked) { return false }
    }

    gets_through(world, trap.door, carried, unlocked)
      and model.walkable(world, door.from, carried, unlocked)[world.start]
      and not model.walkable(world, door.to, carried, unlocked)[world.start]
  })
}

fn gets_through(world: World, id: DoorId, carried: [Size], unlocked: [Int]) -> Bool {
  door = world.doors[id]
  model.walkable(world, world.start, carried, unlocked)[door.from]
    and model.meets(door.need, carried)
    and (door.key is none or unlocked.has(id))
}

test "a trap has the door at which the way back is lost, and only the items that it took" {
  var rng = random.new(each(6..10)), with_items = 0
  for _ in 0..2000 {
    world = samples.maze(edit rng)
    some(:trap(trap)) = peril_in(world) else continue
    expect is_told_rightly(world, trap)
    with_items += Int(trap.carried.sum() > 0)
  }

  expect with_items > 300
}

test "too little effort settles nothing, and more never changes the answer" {
  var rng = random.new(5), unsettled = 0
  for _ in 0..2000 {
    world = samples.maze(edit rng)
    hurried = peril_in(world, effort: rng.between(1, 12))
    if hurried is some(:unsettled(door)) {
      expect world.doors[door].is_one_way
      unsettled += 1
    } else {
      expect hurried == peril_in(world, effort: Int.max_value())
    }
  }

  expect 200 < unsettled < 1800
}

test "a way back that needs what the way there did is soon settled, however long it is" {
  form = each("A@", "A@ or B@", "A@ and B@", "A@ and B@ or C@")
  var text = "room In0\nroom Out0\nstart In0\ngoal In0\ndoor Out0 to In0 needs Never\nitem Never\n"
  for i in 1..=100 {
    need = form.replace("@", "{i}")
    text.add("item A{i}\nitem B{i}\nitem C{i}\nroom In{i}\nroom Out{i}\n")
    text.add("door In{i - 1} to In{i} needs {need}\ndoor Out{i} to Out{i - 1} needs {need}\n")
  }

  expect peril_in(parse(text + "oneway In100 to Out100 needs Never"), effort: 5000) is none
  expect peril_in(parse(text + "oneway In100 to Out100"), effort: 5000) is some(:trap(_))
}

test "a way back that has a choice of two doors at each stage is soon settled" {
  var text = "room In0\nroom Out0\nstart In0\ngoal In0\noneway Out0 to In0\noneway In40 to Out40\n"
  for i in 1..=40 {
    text.add("item A{i}\nitem B{i}\nroom In{i}\nroom Out{i}\n")
    for tool in ["A{i}", "B{i}"] {
      text.add("door In{i - 1} to In{i} needs {tool}\ndoor Out{i} to Out{i - 1} needs {tool}\n")
    }
  }

  expect peril_in(parse(text), effort: 1000) is none

  // Just one mix in a trillion is trapped here.
  all_of_a = List.filled_by(40, i => "A{i + 1}").join(" and ")
  rescue = List.filled_by(40, i => "B{i + 1}").join(" or ")
  pit = "room Pit\noneway In40 to Pit needs {all_of_a}\noneway Pit to In0 needs {rescue}"
  expect peril_in(parse(text + pit), effort: 1000) is some(:trap(trap))
    and trap.carried == List<Size>.filled_by(80, item => 1 - item % 2)
}
