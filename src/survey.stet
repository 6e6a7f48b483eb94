// Shuffles many seeds on all cores, to show a designer how a world tends to play.
import parallel
import ./bits { Bits }
import ./plan { Plan }
import ./shuffle { Search, Shuffler }
import ./waves { Waves }
import ./world { ChestId, ItemId }

const parts = 16
const batch_size = 100

// Totals over some seeds.
pub data Survey {
  seeds: Int = 0,
  sweeps: Int = 0,
  wins_by_wave: Map<Int, Int> = Map(),  // This counts the seeds that can first be won in each wave.
  wave_sums: List<Int>,  // For each item, this adds up the waves in which its copies were found.
  times_in_chest: Map<(ItemId, ChestId), Int> = Map(),
}

// Fails as the lowest seed does that can't be shuffled.
pub fn survey(shuffler: Shuffler, first: u64, last: u64, effort: Int) -> Survey {
  require first <= last

  match shuffler {
    :small(plan) => survey_by(plan, first, last, effort)
    :medium(plan) => survey_by(plan, first, last, effort)
    :large(plan) => survey_by(plan, first, last, effort)
    :huge(plan) => survey_by(plan, first, last, effort)
  }
}

fn survey_by<D: Bits, C: Bits>(plan: Plan<D, C>, first: u64, last: u64, effort: Int) -> Survey {
  seeds = Int(last - first) + 1
  size = min(batch_size, seeds.ceil_div(parts))
  parallel.fold(
    seeds.ceil_div(size),
    parts,
    Survey { wave_sums: List.filled(plan.world.items.size, 0) },
    (edit totals, i) => {
      totals.add_games(plan, first + u64(i * size), min(size, seeds - i * size), effort)
    },
    (edit totals, take later) => totals.merge(later),
  )
}

simd fn Survey.add_games<D: Bits, C: Bits>(
  edit self,
  plan: Plan<D, C>,
  first: u64,
  count: Int,
  effort: Int,
) {
  var search = Search(plan), waves = Waves(plan.world, plan.chart)
  for i in 0..count {
    shuffled = search.shuffle(first + u64(i), effort)
    winning_wave = waves.play(shuffled.placement.contents, (item, chest, wave) => {
      @wave_sums[item] += wave
      @times_in_chest.increment((item, chest))
    })

    @seeds += 1
    @sweeps += shuffled.sweeps
    @wins_by_wave.increment(winning_wave)
  }
}

fn Survey.merge(edit self, other: Survey) {
  @seeds += other.seeds
  @sweeps += other.sweeps
  for wave, wins in other.wins_by_wave { @wins_by_wave.get_or_insert(wave, 0) += wins }
  for item, sum in other.wave_sums { @wave_sums[item] += sum }
  for place, times in other.times_in_chest { @times_in_chest.get_or_insert(place, 0) += times }
}
