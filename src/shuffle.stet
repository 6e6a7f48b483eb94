// Gives a world the narrowest search that it fits, and has the referee confirm each game.
import ./bits { Bits, Bits64, Bits128, Bits512, Bits1536, Wide }
import ./chart { gate_room }
import ./layout { Layout }
import ./plan { Flaw, Plan }
import ./referee
import ./rules { is_always_winnable }
import ./search { GaveUp, Search, Shuffled, is_complete }
import ./world { World }

// A world's plan, in the narrowest sets that have room for it.
pub type Shuffler =
  | small(Plan<Bits64, Bits64>)
  | medium(Plan<Bits128, Bits512>)
  | large(Plan<Bits512, Bits1536>)
  | huge(Plan<Wide, Wide>)

pub fn Shuffler.new(world: World) -> Shuffler {
  claim if succeeds { identical(result.world(), world) }

  var items: i128 = 0
  for item in world.items { items += item.copies }
  if items > world.chests.size { fail Flaw.too_few_chests(items, world.chests.size) }

  layout = Layout(world)
  match (gate_room(layout).ceil_div(64), layout.spots.size.ceil_div(64)) {
    (0..=1, 0..=1) => :small(Plan<Bits64, Bits64>(world, layout))
    (0..=2, 0..=8) => :medium(Plan<Bits128, Bits512>(world, layout))
    (0..=8, 0..=24) => :large(Plan<Bits512, Bits1536>(world, layout))
    else => :huge(Plan<Wide, Wide>(world, layout))
  }
}

// The referee has the last word on the game, so no slip in the search can strand a player.
pub fn Shuffler.shuffle(self, seed: u64, effort: Int) -> Shuffled {
  claim if succeeds { is_complete(result.placement, @world()) }
  claim if succeeds { is_always_winnable(@world(), result.placement.contents) }
  claim if succeeds { result.tests <= max(2 * effort, 20_000) }
  claim if fails GaveUp(outcome) { outcome.tests <= max(2 * effort, 20_000) }

  shuffled = match self {
    :small(plan) => shuffle_once(plan, seed, effort)
    :medium(plan) => shuffle_once(plan, seed, effort)
    :large(plan) => shuffle_once(plan, seed, effort)
    :huge(plan) => shuffle_once(plan, seed, effort)
  }

  if not referee.approves(shuffled.placement.world, shuffled.placement.contents, shuffled.prices) {
    panic("the explorer only accepts a placement that can't strand the player")
  }

  shuffled
}

pub spec fn Shuffler.world(self) -> World {
  match self {
    :small(plan) => plan.world
    :medium(plan) => plan.world
    :large(plan) => plan.world
    :huge(plan) => plan.world
  }
}

fn shuffle_once<D: Bits, C: Bits>(plan: Plan<D, C>, seed: u64, effort: Int) -> Shuffled {
  claim if succeeds { is_complete(result.placement, plan.world) }

  var search = Search(plan)
  search.shuffle(seed, effort)
}
