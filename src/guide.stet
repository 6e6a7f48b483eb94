// Writes the spoiler guide, by playing one game that takes all it can in each wave.
import ./atlas { Atlas }
import ./tour { Tour }
import ./world { ChestId, DoorId, ItemId, RoomId, World }

// The placement has to be one that the explorer accepted, so that any way of spending keys will do.
pub fn guide(atlas: Atlas, world: World, contents: [ItemId?]) -> Tour {
  from world, contents
  claim result.plays(world, contents), result.is_finished()

  var tour = Tour(world, contents), leads = Leads {}, has_won = false
  leads.add_room(atlas, world, world.start)
  loop {
    invariant if has_won { tour.has_won() }

    steps_before = tour.steps.size
    leads.follow_doors(atlas, edit tour)
    leads.chests.retain(chest => not tour.try_loot(chest))
    has_won = has_won or tour.try_win()
    if has_won and tour.has_every_item() { return tour }
    if tour.steps.size == steps_before { panic("an accepted placement can be finished") }
    tour.start_next_wave()
  }
}

// What the player has seen, and hasn't yet been able to open.
type Leads { doors: List<DoorId> = [], locks: List<DoorId> = [], chests: List<ChestId> = [] }

fn Leads.add_room(edit self, atlas: Atlas, world: World, room: RoomId) {
  @chests.extend(atlas.chests[room])
  for door in atlas.doors[room] {
    if world.doors[door].key is none { @doors.push(door) } else { @locks.push(door) }
  }
}

// A lock is only tried after all the other doors, so no key goes on a room that's open anyway.
fn Leads.follow_doors(edit self, atlas: Atlas, edit tour: Tour) {
  from constants
  claim tour.plays((old tour).world, (old tour).contents)
  claim if (old tour).has_won() { tour.has_won() }

  var next_door = 0, next_lock = 0
  while next_door < @doors.size or next_lock < @locks.size {
    door = if next_door < @doors.size {
      next_door += 1
      @doors[next_door - 1]
    } else {
      next_lock += 1
      @locks[next_lock - 1]
    }

    if tour.try_cross(door) is some(room) { @add_room(atlas, tour.world, room) }
  }

  @doors.retain(door => leads_somewhere_new(tour, door))
  @locks.retain(door => leads_somewhere_new(tour, door))
}

fn leads_somewhere_new(tour: Tour, id: DoorId) -> Bool {
  door = tour.world.doors[id]
  not (tour.is_visited[door.from] and tour.is_visited[door.to])
}
