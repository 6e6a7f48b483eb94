// What it means that a condition stands for a need.
part of layout

// What a player carries, and the levels that they've reached.
pub spec data Hand { carried: List<Int>, levels: List<Bool> }

pub spec fn Hand.has(self, level: Int) -> Bool { @levels.get(level) else false }

pub spec fn Hand.has_any(self, clause: [Level]) -> Bool {
  any level in clause { @has(level) }
}

pub spec fn Hand.meets(self, condition: [Clause]) -> Bool {
  every clause in condition { @has_any(clause) }
}

// It has a level for each copy that's carried, and for each helper whose condition it meets.
pub spec fn Hand.fits(self, first_level: [Level], helpers: [Spot]) -> Bool {
  opaque

  items = first_level.size - 1 - helpers.size
  0 <= items
    and items == @carried.size
    and (every item in 0..items {
      every level in first_level[item]..first_level[item + 1] {
        @has(level) == (@carried[item] > level - first_level[item])
      }
    })
    and every at, helper in helpers { @has(first_level[items + at]) == @meets(helper.condition) }
}

// The goal, each chest and each gate ask of this hand just what the designer wrote.
pub spec fn Layout.asks_as(self, world: World, hand: Hand) -> Bool {
  @goal == world.chests.size
    and @goal < @spots.size
    and hand.meets(@spots[@goal].condition) == is_met(world.goal.need, hand.carried)
    and (every id, chest in world.chests {
      hand.meets(@spots[id].condition) == is_met(chest.need, hand.carried)
    })
    and every gate in @gates {
      world.doors.get(gate.door) is some(door)
        and hand.meets(gate.condition) == is_met(door.need, hand.carried)
    }
}

spec fn Hand.meets_all(self, parts: [Need]) -> Bool {
  every part in parts { is_met(part, @carried) }
}

spec fn Hand.meets_any(self, parts: [Need]) -> Bool {
  any part in parts { is_met(part, @carried) }
}

spec fn Compiler.fits(self, hand: Hand) -> Bool { hand.fits(@first_level, @helpers) }

// More helpers change nothing for the conditions that were made before them.
spec fn Compiler.extends(self, before: Compiler) -> Bool {
  every hand: Hand {
    if @fits(hand) { before.fits(hand) }
  }
}

spec fn Compiler.translates(self, need: Need, condition: [Clause]) -> Bool {
  every hand: Hand {
    if @fits(hand) { hand.meets(condition) == is_met(need, hand.carried) }
  }
}
