import ./bits { Wide }
import ./placer { allowed_chests }
import ./outfit { equipped }
import ./parse { parse }
import ./samples
import ./setup { Charted }

const fork = """
  key 4 Iron
  key Gold
  room Hall
  room Left
  room Right
  room Deep
  room Deeper
  room Vault
  door Hall to Left spends Iron
  door Hall to Right spends Iron
  door Left to Deep spends Iron
  door Deep to Deeper spends Iron
  door Hall to Vault spends Gold
  start Hall
  goal Deeper
  """

test "a safe price allows for every lock of that kind that isn't behind this one" {
  expect Charted<Wide, Wide>(parse(fork)).safe_prices == [2, 4, 3, 4, 1]
}

test "one game's prices follow an order in which the locks can be opened" {
  chart = Charted<Wide, Wide>(parse(fork)).chart
  var rng = random.new(0), seen = Set<List<Size>>()
  for _ in 0..100 {
    seen.add(prices_for_one_game(chart, equipped(chart), [2, 4, 3, 4, 1], edit rng))
  }

  expect seen.keys().sorted()
    == [[1, 2, 3, 4, 1], [1, 3, 2, 4, 1], [1, 4, 2, 3, 1], [2, 1, 3, 4, 1]]
}

fn tightness(text: Str) -> List<Bool> {
  world = parse(text)
  Charted { chart, safe_prices: safe, .. } = Charted<Wide, Wide>(world)
  tight_kinds(chart, safe, allowed_chests(world, chart.no_spots()))
}

test "a kind of key is tight if it has too few chests or copies for its safe prices" {
  abbey = samples.abbeys(1)
  roomy = abbey.replace("chest Font0", "chest Font0\nchest Mat\nchest Pot")
  expect tightness(abbey) == [true]
  expect tightness(roomy) == [false]
  expect tightness(roomy.replace("key 3", "key 2")) == [true]
}
