// Boils a trap down to what the designer needs to hear: the door at which the way back is lost, and
// no item that the player could have got through it without.
part of traps

fn simplest(world: World, atlas: Atlas, take found: Trap) -> Trap {
  proved require atlas.fits(world)

  var trap = take found
  loop {
    // A player who carries less may lose the way back at an earlier door.
    way = Suspect { world, atlas, door: trap.door }.way_into_trap(trap.carried)
      else panic("it's still a trap")
    door = first_loss(world, atlas, way, trap.carried)
    fewer = Suspect { world, atlas, door }.pare_down(trap.carried)
    if fewer == trap.carried { return Trap { door, carried: fewer } }
    trap = Trap { door, carried: fewer }
  }
}

// Returns a way through the door that a player with just these items can't rejoin.
fn Suspect.way_into_trap(self, carried: [Size]) -> List<Leg>? {
  proved require @atlas.fits(@world)

  beyond = Walk(@world, @atlas, [@world.doors[@door].to], Walker { carried })
  @way_in(carried, beyond.reached)
}

// Returns the first door of this way after which the player can't rejoin it.
fn first_loss(world: World, atlas: Atlas, way: [Leg], carried: [Size]) -> DoorId {
  proved require atlas.fits(world)

  var passed = Marks(world.rooms.size)
  for leg in way {
    passed.add(leg.from)
    if not world.doors[leg.door].is_one_way { continue }
    beyond = Walk(world, atlas, [leg.into], Walker { carried })
    if not beyond.rooms.any(room => passed.has(room)) { return leg.door }
  }

  panic("the way ends in a trap")
}

// Leaves out each item in turn, if the door is still a trap without it.
fn Suspect.pare_down(self, carried: [Size]) -> List<Size> {
  proved require @atlas.fits(@world)

  var kept = copy carried
  for item in 0..kept.size {
    while kept[item] > 0 {
      var fewer = copy kept
      fewer[item] -= 1
      way = @way_into_trap(fewer) else break
      kept = tools_for(@world, way, fewer)
    }
  }

  kept
}
