// Counts the work that's done for one seed. Every reachability test is counted here before it's
// made, so no part of the search can run past the limit.

// In a large world, a test takes about as long as visiting this many chests or locks one by one.
const visits_per_test = 128

// However low the effort is, a try that's under way may go on to this many tests.
pub const usual_least_limit = 20_000

// The seed has to be given up on. If the search went on, more effort could give another game.
pub data OutOfTests {}

// `tests` counts the reachability tests that the method asks for. One that's answered
// from an earlier one counts too, so a shortcut never changes which game a seed gives.
//
// `visits` counts the chests and locks that it goes through between tests. In a large world that
// can't work, those can take nearly all the time.
pub type Meter {
  effort: Int,
  pub readonly limit: Int,
  pub readonly tests: Int = 0,
  visits: Int = 0,
}
  claim @tests <= @limit

pub fn Meter.new(effort: Int, least_limit: Size = usual_least_limit) -> Meter {
  Meter { effort, limit: max(effort.saturating_mul(2), least_limit) }
}

pub inline fn Meter.count_test(edit self) {
  if @tests >= @limit { fail OutOfTests {} }
  @tests += 1
}

pub inline fn Meter.count_visits(edit self, visits: Int) { @visits += visits }

pub fn Meter.work(self) -> Int { @tests + @visits / visits_per_test }

pub fn Meter.effort_left(self) -> Int { @effort - @tests }

pub fn Meter.is_spent(self) -> Bool { max(@tests, @visits / visits_per_test) >= @effort }
