import ./parse { parse }

fn with_door(items: Str, need: Str) -> Layout {
  Layout(parse("{items}\nroom A\nroom B\nstart A\ngoal B\ndoor A to B needs {need}"))
}

const bow_and_gems = "item Bow\nitem Junk\nitem 2 Gem\nitem Rod"

test "a need that fits in two clauses has no helper" {
  expect with_door(bow_and_gems, "Bow and (2 Gem or Rod)").gates[0].condition == [[0], [3, 4]]
  expect with_door(bow_and_gems, "Bow and Gem or Rod").gates[0].condition == [[0, 4], [2, 4]]
  expect with_door(bow_and_gems, "Bow and Gem or Rod").helper_count() == 0
}

test "a helper stands for the part of a need that doesn't fit" {
  layout = with_door(bow_and_gems, "Bow and 2 Gem or Rod and Gem")
  expect layout.gates[0].condition == [[0, 5], [3, 5]]
  expect layout.spots[layout.goal + 1..] == [Spot { area: layout.start, condition: [[4], [2]] }]
}

test "a need with a trillion ways to meet it stays small" {
  items = List.filled_by(40, i => "item Left{i}\nitem Right{i}").join("\n")
  need = List.filled_by(40, i => "(Left{i} or Right{i})").join(" and ")
  expect with_door(items, need).helper_count() == 38
}

test "an item's role depends on what asks for it" {
  world = parse("{bow_and_gems}\nroom A\nchest Urn needs Rod\nstart A\ngoal A needs Bow and Rod")
  expect Layout(world).roles == [:wins, :treasure, :treasure, :opens_ways]
}
