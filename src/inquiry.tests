// Counts the positions in which there's a choice to make. The promise has to be kept.
pub fn positions_tried<P: Promise>(promise: P, case: Case) -> Int {
  var begun = List<ItemId>(), cleared = Set<Position>(), budget = Budget.unlimited()
  expect try_from(promise, case, Player(case), edit begun, edit cleared, edit budget) is :kept
  cleared.size
}
