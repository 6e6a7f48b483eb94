// Shuffles many seeds on all cores, to show a designer how a world tends to play.
import cores
import parallel
import ./bits { Bits }
import ./plan { Plan }
import ./search { GaveUp, Search }
import ./shuffle { Shuffler }
import ./sightings { Sightings }
import ./waves { Floorplan, Waves }
import ./world { World }

// A batch takes this share of each core's part of what's left, so that they all finish together.
const batches_per_part = 4

// A smaller limit would spend more time on starting batches, and a larger would be slow to notice
// that a seed was refused.
const largest_batch = 2000

// Totals over some seeds.
pub data Survey {
  seeds: Int = 0,
  tests: Int = 0,
  wins_by_wave: Map<Int, Int> = Map(),  // This counts the seeds that can first be won in each wave.
  wave_sums: List<Int>,  // For each item, this adds up the waves in which its copies were found.
  sightings: Sightings,
}

fn Survey.new(world: World) -> Survey {
  Survey {
    wave_sums: List.filled(world.items.size, 0),
    sightings: Sightings(world.items.size, world.chests.size),
  }
}

// Fails as the lowest seed does that can't be shuffled.
pub fn survey(shuffler: Shuffler, first: u64, last: u64, effort: Int) -> Survey {
  require first <= last

  match shuffler {
    :small(plan) => survey_by(plan, first, last, effort)
    :medium(plan) => survey_by(plan, first, last, effort)
    :large(plan) => survey_by(plan, first, last, effort)
    :huge(plan) => survey_by(plan, first, last, effort)
  }
}

fn survey_by<D: Bits, C: Bits>(plan: Plan<D, C>, first: u64, last: u64, effort: Int) -> Survey {
  seeds = Int(last - first) + 1
  floorplan = Floorplan(plan.world, plan.chart.layout)
  workers = min(seeds, cores.count())
  var agenda = parallel.work_through(
    Agenda { last, seeds_left: seeds, workers, idle: List.filled(workers, Survey(plan.world)) },
    at_once: workers,
    next: (edit waiting) => waiting.next_batch(),
    run: (take batch) => run(batch, plan, floorplan, effort),
    finish: (edit waiting, take batch) => waiting.finish(batch),
  )

  if agenda.refusal is some(refusal) { fail refusal }
  var totals = agenda.idle.remove(0)
  for part in agenda.idle { totals.merge(part) }
  totals
}

// There's one Survey for each worker, which a batch borrows from `idle` and adds its seeds to.
type Agenda {
  last: u64,
  seeds_left: Int,
  workers: Int,
  idle: List<Survey>,
  refusal: GaveUp? = none,
}

type Batch { first: u64, seeds: Int, totals: Survey, refusal: GaveUp? = none }

// Batches start in order, so after a refusal any lower one is in a batch that has started.
fn Agenda.next_batch(edit self) -> Batch? {
  if @seeds_left == 0 or @refusal is not none { return none }
  totals = try @idle.pop()
  first = @last - u64(@seeds_left - 1)
  seeds = min(largest_batch, @seeds_left.ceil_div(batches_per_part * @workers))
  @seeds_left -= seeds
  Batch { first, seeds, totals }
}

fn Agenda.finish(edit self, take batch: Batch) {
  @idle.push(take batch.totals)
  refusal = batch.refusal else return
  if @refusal is some(earlier) and earlier.seed < refusal.seed { return }
  @refusal = refusal
}

simd fn run<D: Bits, C: Bits>(
  take batch: Batch,
  plan: Plan<D, C>,
  floorplan: Floorplan,
  effort: Int,
) -> Batch {
  var search = Search(plan), waves = Waves(floorplan, plan.chart), totals = take batch.totals
  for i in 0..batch.seeds {
    shuffled = search.shuffle(batch.first + u64(i), effort) catch refusal {
      return Batch { first: batch.first, seeds: i, totals, refusal }
    }

    winning_wave = waves.play(shuffled.placement.contents, (item, chest, wave) => {
      totals.wave_sums[item] += wave
      totals.sightings.add(item, chest)
    })

    totals.seeds += 1
    totals.tests += shuffled.tests
    totals.wins_by_wave.increment(winning_wave)
  }

  Batch { first: batch.first, seeds: batch.seeds, totals }
}

fn Survey.merge(edit self, other: Survey) {
  @seeds += other.seeds
  @tests += other.tests
  for wave, wins in other.wins_by_wave { @wins_by_wave.get_or_insert(wave, 0) += wins }
  for item, sum in other.wave_sums {
    @wave_sums[item] += sum
    for (chest, times) in other.sightings.of(item) { @sightings.add(item, chest, times) }
  }
}
