// Counts the work of a Player, in visits to one room, door or chest. The referee's has no limit.
// The filler's limits don't go by `--effort`, since more of that never changes a game.
import ./world { World }

// Following a lead takes about as long as this many visits.
const visits_per_lead = 4

// A position has to be copied, looked up and kept, which counts as this many passes through the
// world.
const passes_per_position = 4

// The filler looks for detours, and then searches. Each takes a few seconds to spend its budget.
pub const filler_detours = Budget(2_000_000_000)
pub const filler_searches = Budget(1_700_000_000)

// A step that's under way is finished, so this can go below zero.
pub type Budget { visits_left: Int }

pub fn Budget.new(visits: Int) -> Budget { Budget { visits_left: visits } }

pub fn Budget.unlimited() -> Budget { Budget(Int.max_value()) }

pub inline fn Budget.is_spent(self) -> Bool { @visits_left <= 0 }

pub inline fn Budget.count_visits(edit self, visits: Int) { @visits_left -= visits }

pub inline fn Budget.count_lead(edit self) { @count_visits(visits_per_lead) }

pub inline fn Budget.count_position(edit self, world: World) {
  @count_visits(passes_per_position * world.size())
}

// Takes out one of this many equal shares.
pub fn Budget.take_share(edit self, shares: Int) -> Budget {
  share = @visits_left / shares
  @visits_left -= share
  Budget(share)
}

// What a share didn't use is left for the others, and what it overspent is taken from them.
pub fn Budget.put_back(edit self, share: Budget) { @visits_left += share.visits_left }
