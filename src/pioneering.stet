// Has the pioneer place the items, for a world in which the fill keeps coming to a dead end.
part of search

// The fill's games are more varied than the pioneer's, so it gets this long to find one by itself.
const usual_work_before_pioneer = 100_000

type Pioneering {
  is_due: Bool = false,
  runs: Int = 0,
  credit: Int = 0,  // The fills that it could stand in for have done this much more work.
}

// Once a draft has been filled, the trouble is with the keys and not with the fill.
fn Search.should_pioneer(self, mending: Mending<D>?, work_before_pioneer: Int) -> Bool {
  @meter.work() >= work_before_pioneer and not (mending?.has_filled_a_draft else false)
}

// Returns what to put in each chest, in place of a fill that did `wasted_work`. The pioneer gets
// about as much work as the fills that failed, since a later one may yet succeed.
fn Search.pioneer(
  edit self,
  edit pioneering: Pioneering,
  prices: [Size],
  wasted_work: Int,
) -> List<ItemId?>? {
  pioneering.credit += wasted_work
  if pioneering.credit <= 0 { return none }
  work_before = @meter.work()
  pioneer = Pioneer(@plan, prices, @placer.usable_chests())
  pioneering.runs += 1
  contents = pioneer.place(is_thrifty: pioneering.runs % 2 == 0, edit @rng, edit @meter)
  pioneering.credit -= @meter.work() - work_before
  contents
}
