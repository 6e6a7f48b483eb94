// Takes a world as far through the program as several modules' tests need to begin from.
import ./bits { Bits }
import ./chart { Chart }
import ./layout { Layout }
import ./outfit { equipped }
import ./prices { locks_behind, safe_prices }
import ./shuffle { Shuffler }
import ./world { ItemId, World }

// Unlike a Plan, this can be made for a world that can't work.
pub data Charted<D: Bits, C: Bits> {
  chart: Chart<D, C>,
  locks_behind: List<D.Mask>,
  safe_prices: List<Size>,
}

pub fn Charted.new<D: Bits, C: Bits>(world: World) -> Charted<D, C> {
  chart = Chart<D, C>(Layout(world))
  behind = locks_behind(chart, equipped(chart))
  Charted { safe_prices: safe_prices(chart, behind), locks_behind: behind, chart }
}

pub fn contents_for(world: World, seed: u64, effort: Int = 3000) -> List<ItemId?> {
  shuffler = Shuffler(world)
  shuffler.shuffle(seed, effort).placement.contents
}
