// Shuffles many seeds on all cores, to show a designer how a world tends to play.
import parallel
import ./guide { Atlas, guide }
import ./shuffle { Shuffler }
import ./tour { Tour }
import ./world { ChestId, ItemId, World }

const parts = 16

// Totals over some seeds.
pub data Survey {
  seeds: Int = 0,
  sweeps: Int = 0,
  wins_by_wave: Map<Int, Int> = Map(),  // This counts the seeds that can first be won in each wave.
  wave_sums: List<Int>,  // For each item, this adds up the waves in which its copies were found.
  times_in_chest: Map<(ItemId, ChestId), Int> = Map(),
}

// Fails as the lowest seed does that can't be shuffled.
pub fn survey(world: World, shuffler: Shuffler, first: u64, last: u64, effort: Int) -> Survey {
  require first <= last

  atlas = Atlas(world)
  parallel.fold(
    Int(last - first) + 1,
    parts,
    Survey { wave_sums: List.filled(world.items.size, 0) },
    (edit totals, i) => {
      shuffled = shuffler.shuffle(first + u64(i), effort)
      totals.add_game(guide(atlas, shuffled.placement), shuffled.sweeps)
    },
    (edit totals, take later) => totals.merge(later),
  )
}

fn Survey.add_game(edit self, tour: Tour, sweeps: Int) {
  @seeds += 1
  @sweeps += sweeps
  for step in tour.steps {
    match step.move {
      :cross(_, _, _) => {}
      :loot(chest, item) => {
        @wave_sums[item] += step.wave
        @times_in_chest.increment((item, chest))
      }
      :win => @wins_by_wave.increment(step.wave)
    }
  }
}

fn Survey.merge(edit self, other: Survey) {
  @seeds += other.seeds
  @sweeps += other.sweeps
  for wave, wins in other.wins_by_wave { @wins_by_wave.get_or_insert(wave, 0) += wins }
  for item, sum in other.wave_sums { @wave_sums[item] += sum }
  for place, times in other.times_in_chest { @times_in_chest.get_or_insert(place, 0) += times }
}
