import ./parse { parse }

const hall = """
  item Rod only in Top, Middle
  item 2 Gem
  room Hall
    chest Top forbids Rod
    chest Middle
    chest Bottom
  start Hall
  goal Hall
  """

test "either the item or the chest can forbid a pairing" {
  world = parse(hall)
  expect List.filled_by(3, chest => world.allows(0, chest)) == [false, true, false]
  expect List.filled_by(3, chest => world.allows(1, chest)) == [true, true, true]
}

test "an item that's lifted is waiting to be placed again" {
  world = parse(hall)
  var placement = Placement(world)
  placement.put(0, 1)
  placement.put(1, 2)
  expect placement.contents == [none, 0, 1] and placement.unplaced == [0, 1]
  expect placement.lift(0) is none
  expect placement.lift(2) == 1
  expect placement.contents == [none, 0, none] and placement.unplaced == [0, 2]
}
