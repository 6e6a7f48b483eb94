// Looks for a one-way door at which a player could lose the way back to the start.
//
// There are too many mixes of items to try them all. So it finds one way to the door, and gives the
// player just the tools for that. If those don't bring them back, it's a trap. If they do, it takes
// the first door of that way back, and tries two guesses: that the player can't get back from its
// far side either, or that they can, and so don't meet its need.
//
// Locks take no guessing. The worst is that just those on the way in are open, and a player who
// comes back to any of those has rejoined that way already.
part blame, proofs/traps

import ./atlas { Atlas }
import ./marks { Marks }
import ./rules { Kit, Way }
import ./walk { Leg, Walk, Walker }
import ./world { DoorId, Need, RoomId, World }

// A guess takes about as long as a test, for each time that the world has this many parts.
const parts_per_test = 512

// `carried` counts the copies of each item.
pub data Trap { door: DoorId, carried: List<Size> }

// Why a world isn't known to be free of traps.
pub type Peril = trap(Trap) | unsettled(door: DoorId)

// Once it has spent its effort, it tries no further guess.
pub fn rule_out_traps(world: World, effort: Int) {
  claim if succeeds { world.has_warp or rules.has_no_trap(world) }

  if world.has_warp { return }
  if not world.doors.any(door => door.is_one_way) {
    proof cleared_doors_leave_no_trap(world)
    return
  }

  atlas = Atlas(world)
  parts = world.rooms.size + world.items.size + world.doors.sum(door => parts_of(door.need))
  var guesses_left = effort.ceil_div(parts.ceil_div(parts_per_test))
  for id, door in world.doors {
    // No one-way door so far is a trap.
    invariant every earlier in 0..id {
      not world.doors[earlier].is_one_way or is_cleared(world, earlier)
    }

    if door.is_one_way { Suspect { world, atlas, door: id }.clear(edit guesses_left) }
  }

  // A trapped player would have lost the way back at one of those.
  proof cleared_doors_leave_no_trap(world)
}

fn parts_of(need: Need) -> Int {
  match need {
    :carrying(_, _) => 1
    :all_of(parts) | :any_of(parts) => 1 + parts.sum(part => parts_of(part))
  }
}

// A one-way door that may be the first at which some player loses the way back.
data Suspect { world: read World, atlas: read Atlas, door: DoorId }

// What's supposed of that player.
data Guess {
  least: List<Size>,  // They carry from `least` to `most` copies of each item.
  most: List<Size>,
  unmet: List<Need> = [],   // They meet none of these, which `most` doesn't show yet.
  lost: List<RoomId>,       // They can't get back from these rooms.
  home: List<RoomId> = [],  // They can get back from these.
}

fn Suspect.clear(self, edit guesses_left: Int) {
  proved require @atlas.fits(@world)
  claim if succeeds { is_cleared(@world, @door) }

  door = @world.doors[@door]
  var first = Guess { least: no_items(@world), most: @world.every_item(), lost: [door.to] }
  first.suppose_met(door.need)
  var guesses: List<Guess> = [first]
  while guesses.pop() is some(guess) {
    invariant every kit: Kit {
      if is_first_loss(@world, kit, @door) { some_fit(guesses, @world, kit) }
    }

    if guesses_left <= 0 { fail Peril.unsettled(@door) }
    guesses_left -= 1
    guesses.append(@narrow(guess))
  }
}

// Returns narrower guesses that cover this one, which are none if it's impossible.
fn Suspect.narrow(self, take guess: Guess) -> List<Guess> {
  proved require @atlas.fits(@world)
  claim if succeeds {
    every kit: Kit {
      if is_first_loss(@world, kit, @door) and (old guess).fits(@world, kit) {
        some_fit(result, @world, kit)
      }
    }
  }

  var narrower = take guess
  while narrower.unmet.pop() is some(need) {
    invariant every kit: Kit {
      if (old guess).fits(@world, kit) { narrower.fits(@world, kit) }
    }

    proof need_lies_between(need, narrower, @world)
    if need.is_met_by(narrower.least) { return [] }
    if not need.is_met_by(narrower.most) { continue }
    match take need {
      :carrying(item, copies) => narrower.most[item] = copies - 1
      :any_of(choices) => narrower.unmet.append(choices)
      :all_of(parts) => return narrower.split_by_part(parts)
    }
  }

  lost = @spread_loss(edit narrower)
  if narrower.home.any(room => lost.has(room)) { return [] }
  way_in = @way_in(narrower.most, lost) else return []
  carried = tools_for(@world, way_in, narrower.most)
  way_back = @way_back(narrower.lost, way_in, carried)
    else fail Peril.trap(simplest(@world, @atlas, Trap { door: @door, carried }))

  // allow(slow-guard): the walks have just gone through the lost rooms anyway.
  narrower.split_by_exit(@world, way_back[0])
}

// Adds the rooms that the player can surely walk to from a lost one, and returns them all.
fn Suspect.spread_loss(self, edit guess: Guess) -> Marks {
  proved require @atlas.fits(@world)
  claim guess.follows_from(old guess, @world, result)

  var lost = Marks(@world.rooms.size), next: Size = 0
  for room in guess.lost { lost.add(room) }

  while next < guess.lost.size {
    room = guess.lost[next]
    for id in @atlas.doors[room] {
      into = @world.doors[id].other_side(room)
      if not lost.has(into) and Walker { carried: guess.least }.can_go(@world.doors[id], into) {
        proof sure_exit_is_lost(@world, guess, id, room, into)
        lost.add(into)
        guess.lost.push(into)
      }
    }

    next += 1
  }

  lost
}

// Returns a way from the start that ends by going through the door. It may pass any lock, but no
// room that's lost before then.
fn Suspect.way_in(self, carried: [Size], lost: Marks) -> List<Leg>? {
  proved require @atlas.fits(@world)
  claim every kit: Kit {
    if is_first_loss(@world, kit, @door)
        and is_within(kit.carried, carried)
        and are_lost(@world, kit, lost) {
      result is not none
    }
  }

  last = @world.doors[@door]
  if lost.has(@world.start) or lost.has(last.from) or not last.need.is_met_by(carried) {
    return none
  }

  walker = Walker { carried, passes_locks: true, keeps_out_of: lost }
  walk = Walk(@world, @atlas, [@world.start], walker)
  proof first_loss_is_reached(@world, @door, walk.reached, carried, lost)
  way = try walk.way_to(@world, last.from)
  way + [Leg { door: @door, from: last.from, into: last.to }]
}

// Returns a shortest way from a lost room that rejoins the way in, and passes no lock.
fn Suspect.way_back(self, lost: [RoomId], way_in: [Leg], carried: [Size]) -> List<Leg>? {
  proved require @atlas.fits(@world)

  passed = Set.of(way_in.map(leg => leg.from))
  walk = Walk(@world, @atlas, lost, Walker { carried })
  walk.way_to(@world, try walk.rooms.first_where(room => passed.has(room)))
}

// Either the player doesn't meet the last of these parts, or they do and don't meet all the rest.
fn Guess.split_by_part(take self, take parts: List<Need>) -> List<Guess> {
  claim every world: World {
    every kit: Kit {
      if (old self).fits(world, kit) and not rules.is_met(:all_of(old parts), kit.carried) {
        some_fit(result, world, kit)
      }
    }
  }

  var with_part = copy self, without = take self, rest = take parts
  last = rest.pop() else return []
  with_part.suppose_met(last)
  with_part.unmet.push(:all_of(rest))
  without.unmet.push(last)
  [with_part, without]
}

// Either this way out of the lost rooms leads to another, or the player can't take it.
fn Guess.split_by_exit(take self, world: World, exit: Leg) -> List<Guess> {
  require @lost.has(exit.from), world.doors[exit.door].key is none
  require world.doors[exit.door].opens_from(exit.from)
  require world.doors[exit.door].other_side(exit.from) == exit.into
  claim every kit: Kit {
    if (old self).fits(world, kit) { some_fit(result, world, kit) }
  }

  prove every kit: Kit {
    if @fits(world, kit) and can_get_back(world, kit, exit.into) {
      not rules.is_met(world.doors[exit.door].need, kit.carried)
    }
  } by {
    loss_spreads(world, kit, exit.door, exit.from, exit.into)
  }

  var through = copy self, barred = take self
  through.lost.push(exit.into)
  barred.unmet.push(world.doors[exit.door].need)
  barred.home.push(exit.into)
  [through, barred]
}

// Notes the items that the player can't meet this need without.
fn Guess.suppose_met(edit self, need: Need) {
  claim identical(self, Guess { ..old self, least: @least })
  claim every carried: List<Int> {
    if is_within(old @least, carried) and rules.is_met(need, carried) { is_within(@least, carried) }
  }

  match need {
    :carrying(item, copies) => @least[item] = max(@least[item], copies)
    :all_of(parts) => for part in parts { @suppose_met(part) }
    :any_of(_) => {}
  }
}

fn no_items(world: World) -> List<Size> { List.filled(world.items.size, 0) }

// Picks out of the `available` items enough to go this way.
fn tools_for(world: World, way: [Leg], available: [Size]) -> List<Size> {
  var tools = no_items(world)
  for leg in way {
    pick_tools(world.doors[leg.door].need, available, edit tools)
  }

  tools
}

fn pick_tools(need: Need, available: [Size], edit tools: [Size]) {
  if need.is_met_by(tools) { return }
  match need {
    :carrying(item, copies) => tools[item] = copies
    :all_of(parts) => for part in parts { pick_tools(part, available, edit tools) }
    :any_of(choices) => {
      choice = choices.first_where(each => each.is_met_by(available))
        else panic("the way was found with these items")
      pick_tools(choice, available, edit tools)
    }
  }
}
