// How many evictions a fill may make, and how many tests the explorer may. It starts low and grows,
// so that one unlucky attempt can't use up the effort, and a world that needs more gets it in the
// end.
import ./meter { Meter }
import ./world { World }

pub type Patience { pub readonly least: Int, pub readonly amount: Int }

pub fn Patience.new(world: World) -> Patience {
  least = 256 + world.chests.size
  Patience { least, amount: least }
}

pub fn Patience.grow(edit self, meter: Meter) { @add(@least, meter) }

// This is for when the explorer had too many games to try.
pub fn Patience.double(edit self, meter: Meter) { @add(@amount, meter) }

// The effort that's left shrinks with each test, and may now be less than the patience.
pub fn Patience.trim(edit self, meter: Meter) { @amount = min(@amount, @most(meter)) }

fn Patience.add(edit self, more: Int, meter: Meter) { @amount += min(more, @most(meter) - @amount) }

// Only what would use up the effort anyway is cut off, so more effort never gives another game.
fn Patience.most(self, meter: Meter) -> Int { max(@least, meter.effort_left()) }
