// Places the items from the start outward, for worlds that have few chests to spare on the way.
//
// The fill works back from a player who has everything, so it finds out last whether the first
// rooms can hold what it takes to leave them. This opens up the world a step at a time instead, and
// keeps what each step takes in the chests that were reached before it.
import random { Rng }
import ./bits { Bits }
import ./chart { Loot, Tolls }
import ./layout { GateId, Level }
import ./meter { Meter }
import ./plan { Plan }
import ./reach { Reach }
import ./seating { Seating }
import ./world { ItemId, Need }

// A need with many an `or` has too many ways to meet it to try them all.
const most_ways = 8

// The step to blame for a dead end may be a long way back, so this often it takes back several.
const dead_ends_per_leap = 8
const most_dead_ends = 256

// Finding these copies brings the player to `gain` more chests.
data Step { levels: List<Level>, gain: Int }

fn Step.pays_its_way(self) -> Bool { @gain >= @levels.size }

// The highest is tried first. A step comes late if all of its copies were blamed for recent dead
// ends, or if a thrifty run finds that it brings too few chests. Otherwise it goes by a luck that
// lasts for the whole run, so that some rooms are left until long after they could be opened.
fn Step.promise(self, blame: [Int], luck: [Size], is_thrifty: Bool) -> (Int, Int, Int) {
  least_blame = @levels.map(level => blame[level]).min() else panic("a step takes something")
  worth = if is_thrifty and not @pays_its_way() { @gain } else { Int.max_value() }
  (-least_blame, worth, luck[@levels[@levels.size - 1]])
}

// How far the player has got, and by which step. The step to try next is last.
type Stage<D: Bits, C: Bits> { reach: Reach<D, C>, step: Step, untried: List<Step> }

pub type Pioneer<D: Bits, C: Bits> {
  plan: read Plan<D, C>,
  tolls: Tolls<D>,
  loot: Loot<C>,
  usable: C,  // A player with every item gets to these chests.
}

pub fn Pioneer.new<D: Bits, C: Bits>(
  plan: Plan<D, C>,
  prices: [Size],
  take usable: C,
) -> Pioneer<D, C> {
  from plan

  layout = plan.chart.layout
  Pioneer { plan, tolls: Tolls<D>(layout, prices), loot: Loot<C>(layout), usable }
}

// Returns what to put in each chest, so that it can all be collected with empty hands. A thrifty
// run is likelier to get through, but its games are less varied.
pub fn Pioneer.place(self, is_thrifty: Bool, edit rng: Rng, edit meter: Meter) -> List<ItemId?>? {
  claim meter.limit == old meter.limit

  anywhere = Frozen.of(@usable)
  var seating = Seating(@plan.world, @plan.allowed, anywhere)
  var shuffled = List<Level>.filled_by(seating.items.size, level => level)
  rng.shuffle(edit shuffled)
  if not seating.confine(shuffled, anywhere, edit rng, edit meter) { return none }

  var blame = List.filled(shuffled.size, 0), dead_ends = 0
  setting_out = Step { levels: [], gain: 0 }
  var stages: List<Stage<D, C>> = [
    Stage { reach: Reach(@plan.chart), step: setting_out, untried: [setting_out] },
  ]
  while not stages.is_empty() and dead_ends < most_dead_ends and not meter.is_spent() {
    edit stage = stages[stages.size - 1]
    step = stage.untried.pop() else {
      dead_ends += 1
      undone = back_up(edit stages, is_leap: dead_ends % dead_ends_per_leap == 0, edit rng)
      for level in undone[0].levels { blame[level] = dead_ends }
      for later in undone { seating.release(later.levels) }
      continue
    }

    reached = Frozen.of(stage.reach.spots())
    if not seating.confine(step.levels, reached, edit rng, edit meter) { continue }
    reach = @after(stage.reach, step.levels, seating.items, edit meter)
    if @usable.without(reach.spots()).is_empty() { return seating.contents() }

    room =
      @chests_reached(reach) - step.levels.size - stages.sum(earlier => earlier.step.levels.size)
    var untried = @steps_from(reach, room, seating.items, edit rng, edit meter)
    rng.shuffle(edit untried)
    untried.sort_by(next => next.promise(blame, luck: shuffled, is_thrifty))
    stages.push(Stage { reach, step, untried })
  }

  none
}

// Takes back the last step, or for a leap perhaps several, and returns them. Then not every way on
// from the first has been tried, so that's kept as a last resort.
fn back_up<D: Bits, C: Bits>(
  edit stages: List<Stage<D, C>>,
  is_leap: Bool,
  edit rng: Rng,
) -> List<Step> {
  last = stages.size - 1
  first = if is_leap and last > 0 { last - rng.below(1 + rng.below(last)) } else { last }
  undone = stages.split_off(first).map(stage => stage.step)
  if first < last { stages[first - 1].untried.insert(0, undone[0]) }
  undone
}

// Returns the steps that take no more copies than there's room for. One that brings fewer chests
// than it fills may be worth it for what lies beyond, so it's also listed with each way on.
fn Pioneer.steps_from(
  self,
  reach: Reach<D, C>,
  room: Int,
  items: [ItemId],
  edit rng: Rng,
  edit meter: Meter,
) -> List<Step> {
  var gates_seen = @plan.chart.no_gates(), chests_seen = @plan.chart.no_spots()
  var steps = List<Step>(), starts: List<(Reach<D, C>, List<Level>)> = [(reach, [])]
  while starts.pop() is some((start, taken)) {
    gates = start.near_gates.without(gates_seen)
    chests = start.near_spots.within(@usable).without(chests_seen)
    meter.count_visits(gates.count())
    gates_seen.add_all(gates)
    chests_seen.add_all(chests)

    var ways = List<List<Level>>()
    for gate in gates.members() { ways.append(@ways_through(gate, start, edit rng)) }
    for chest in chests.without(start.spots()).members() {
      ways.append(@ways_to_meet(@plan.world.chests[chest].need, start, edit rng))
    }

    for way in ways {
      meter.count_visits(way.size)
      if taken.size + way.size > room { continue }
      further = @after(start, way, items, edit meter)
      step = Step { levels: taken + way, gain: @chests_reached(further) - @chests_reached(reach) }
      if step.gain == 0 and not sees_more(further, start, @usable) { continue }
      if not step.pays_its_way() { starts.push((further, step.levels)) }
      steps.push(step)
    }
  }

  steps
}

// Says whether the player has come near any more gates, or any more of these chests.
fn sees_more<D: Bits, C: Bits>(after: Reach<D, C>, before: Reach<D, C>, chests: C) -> Bool {
  not after.near_gates.has_same_members(before.near_gates)
    or not after.near_spots.without(before.near_spots).within(chests).is_empty()
}

// A gate between two areas that have both been reached isn't worth a step.
fn Pioneer.ways_through(self, id: GateId, reach: Reach<D, C>, edit rng: Rng) -> List<List<Level>> {
  gate = @plan.chart.layout.gates[id]
  if gate.sides.all(side => reach.areas.has(side)) { return [] }
  door = @plan.world.doors[gate.door]
  key = door.key else return @ways_to_meet(door.need, reach, edit rng)
  if not @tolls.affordable.has(id) { return [] }
  @ways_to_meet(:all_of([door.need, :carrying(key, @tolls.prices[id])]), reach, edit rng)
}

// Each way lists the copies that the player still lacks for it.
fn Pioneer.ways_to_meet(self, need: Need, reach: Reach<D, C>, edit rng: Rng) -> List<List<Level>> {
  match need {
    :carrying(item, copies) => {
      lacking = max(0, copies - reach.found(@plan.chart, item))
      [List<Level>.filled_by(lacking, nth => reach.next_level(item) + nth)]
    }
    :any_of(choices) => {
      var ways = List<List<Level>>()
      for choice in choices { ways.append(@ways_to_meet(choice, reach, edit rng)) }
      if ways.any(way => way.is_empty()) { [[]] } else { ways }
    }
    :all_of(parts) => {
      var ways: List<List<Level>> = [[]]
      for part in parts {
        endings = @ways_to_meet(part, reach, edit rng)
        ways = ways.flat_map(way => endings.map(ending => copy way + ending))
        if ways.size > most_ways { ways = rng.sample(ways, most_ways) }
      }

      ways.map(way => Set.of(way).keys())
    }
  }
}

fn Pioneer.after(
  self,
  reach: Reach<D, C>,
  levels: [Level],
  items: [ItemId],
  edit meter: Meter,
) -> Reach<D, C> {
  meter.count_test()
  var further = copy reach
  for level in levels { further.give(@plan.chart, @tolls, items[level]) }
  further.spread(@plan.chart, @tolls, @loot)
  further
}

fn Pioneer.chests_reached(self, reach: Reach<D, C>) -> Int { reach.spots().within(@usable).count() }
