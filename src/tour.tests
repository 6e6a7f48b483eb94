import ./parse { parse }

const keep = """
  item Rope
  key Key
  room Yard
    chest Cart
    chest Well needs Rope
  room Tower
  room Cellar
  door Tower to Yard spends Key
  door Yard to Cellar spends Key
  start Yard
  goal Tower
  """

test "an item can't be used in the wave that finds it, and a key works once" {
  world = parse(keep)
  contents: List<ItemId?> = [0, 1]
  var tour = Tour(world, contents)
  expect tour.try_loot(0) and not tour.try_loot(0) and not tour.try_loot(1)
  tour.start_next_wave()
  expect tour.try_loot(1) and tour.try_cross(0) is none and not tour.try_win()
  tour.start_next_wave()
  expect tour.try_cross(0) == 1 and tour.try_cross(1) is none and tour.try_win()
  expect tour.steps == [
    Step { wave: 1, move: :loot(0, 0) },
    Step { wave: 2, move: :loot(1, 1) },
    Step { wave: 3, move: :cross(0, 1, 1) },
    Step { wave: 3, move: :win },
  ]
}

test "a one-way lock is only opened from its first room" {
  var world = parse(keep)
  for edit door in world.doors { door.is_one_way = true }
  contents: List<ItemId?> = [1, 0]
  var tour = Tour(world, contents)
  expect tour.try_loot(0)
  tour.start_next_wave()
  expect tour.try_cross(0) is none and tour.try_cross(1) == 2
}
