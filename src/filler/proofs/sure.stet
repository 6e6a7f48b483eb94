// What follows about every game, once it's known that they all find every item.
part of sure

pub spec fn is_accepted(world: World, contents: [ItemId?]) -> Bool {
  rules.is_always_winnable(world, contents)
    and every id, item in world.items { copies_in(contents, id) == item.copies }
}

pub spec fn are_sure(world: World, contents: [ItemId?], rooms: Marks) -> Bool {
  every room: Int {
    if rooms.holds(room) { rules.is_always_entered(world, contents, room) }
  }
}

pub spec fn is_stock(world: World, stock: [Size]) -> Bool {
  stock.size == world.items.size and every id, item in world.items { stock[id] == item.copies }
}

// The placement was accepted, and what was worked out from its world is right.
spec fn can_settle(case: Case, stock: [Size]) -> Bool {
  is_accepted(case.world, case.contents)
    and is_stock(case.world, stock)
    and case.atlas.fits(case.world)
    and case.fences.fits(case.world)
}

spec fn is_played_out(world: World, contents: [ItemId?], game: [Opening]) -> Bool {
  rules.is_legal(world, contents, game) and rules.is_over(world, contents, game)
}

proof fn winners_enter(world: World, contents: [ItemId?]) {
  require rules.is_always_winnable(world, contents)
  claim rules.is_always_entered(world, contents, world.goal.room)
  claim every id, chest in world.chests {
    if id < contents.size and contents[id] is not none {
      rules.is_always_entered(world, contents, chest.room)
    }
  }
}

proof fn target_is_sure(case: Case, target: Target) {
  require is_accepted(case.world, case.contents), is_stock(case.world, target.stock)
  require are_sure(case.world, case.contents, target.sure)
  require every game: List<Opening> {
    if case.is_played_out(game) { not target.is_missed_by(case.world, case.contents, game) }
  }

  claim rules.is_always_entered(case.world, case.contents, target.room)

  prove every game: List<Opening> {
    if rules.misses(case.world, case.contents, game, target.room) {
      target.is_missed_by(case.world, case.contents, game)
    }
  }
}

pub proof fn sure_chest_is_opened(world: World, contents: [ItemId?], stock: [Size], id: ChestId) {
  require is_accepted(world, contents), is_stock(world, stock), id < world.chests.size
  require rules.is_always_entered(world, contents, world.chests[id].room)
  require rules.is_met(world.chests[id].need, stock)
  claim rules.is_always_opened(world, contents, id)

  prove every game: List<Opening> {
    if is_played_out(world, contents, game) { rules.has_opened_chest(game, id) }
  } by {
    prove rules.is_met(world.chests[id].need, rules.bag(world, contents, game))
  }
}
