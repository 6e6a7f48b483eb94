import ./parse { parse }

fn compile_door(items: Str, need: Str) -> Logic {
  compile(parse("{items}\nroom A\nroom B\nstart A\ngoal B\ndoor A to B needs {need}"))
}

fn masks_from_start(logic: Logic) -> List<u64> {
  edges = logic.edges[logic.first_edge[logic.start]..logic.first_edge[logic.start + 1]]
  edges.map(edge => edge.mask.bits)
}

test "each alternative is one mask, and an item that nothing needs has no bit" {
  logic = compile_door("item Bow\nitem Junk\nitem 5 Gem\nitem Rod", "Bow and 2 Gem or Rod and Gem")
  expect masks_from_start(logic) == [0b01010, 0b10100]
  expect logic.bit_count == 5
}

test "a need with a trillion ways to meet it stays small" {
  items = List.filled_by(40, i => "item Left{i}\nitem Right{i}").join("\n")
  need = List.filled_by(40, i => "(Left{i} or Right{i})").join(" and ")
  expect compile_door(items, need).edges.size < 200
}
