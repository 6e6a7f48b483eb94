// The worlds that are used both by the tests in src/ and by the scripts in test/.

// Each dungeon has a vault, and a balcony that a player with its tool can waste the hall's key on.
// With no spare chests, it's only safe with each tool in its own vault.
pub fn balconies(count: Size, has_second_key: Bool, spare_chests: Size = 0) -> Text {
  var text = "room Road\nstart Road\ngoal Road\n"
  if count > spare_chests { text = "item {count - spare_chests} Heart\n{text}" }
  for i in 1..=count {
    keys = if has_second_key { "2 Key{i} only in Pot{i}, Urn{i}" } else { "Key{i} only in Pot{i}" }
    text.add("""
      key {keys}
      item Tool{i}
      room Hall{i}
        chest Pot{i}
        chest Box{i}
      room Vault{i}
        chest Prize{i}
        {if has_second_key { "chest Urn{i}" } else { "" }}
      room Balcony{i}
      door Road to Hall{i}
      door Hall{i} to Vault{i} spends Key{i}
      door Hall{i} to Balcony{i} needs Tool{i} spends Key{i}

      """)
  }

  text
}

// Levels of eight chests open off a castle, and there are seven Stars for each. Each later one
// needs `step` more Stars and a tool. With `has_tools_last`, the tools keep to the levels' last
// chests.
pub fn castle(levels: Size, step: Size, has_tools_last: Bool) -> Text {
  last_chests = List.filled_by(levels, i => "Box{i + 1}x8").join(", ")
  var text = "item {7 * levels} Star\nroom Castle\nstart Castle\ngoal Level{levels}\n"
  text.add("door Castle to Level1\n")
  for i in 1..=levels {
    text.add("item Tool{i}{if has_tools_last { " only in {last_chests}" } else { "" }}\n")
    text.add("room Level{i}\n")
    for j in 1..=8 { text.add("chest Box{i}x{j}\n") }
    if i < levels {
      text.add("door Castle to Level{i + 1} needs {step * i} Star and Tool{i}\n")
    }
  }

  text
}

// A hall has locked side rooms with a chest in each, and the goal is in the first of them.
pub fn hub(side_rooms: Size, keys: Size, hall_chests: Size) -> Text {
  var text = "key {keys} Key\nstart Hall\ngoal Side0\nroom Hall\n"
  for i in 0..hall_chests { text.add("chest Urn{i}\n") }
  for i in 0..side_rooms {
    text.add("room Side{i}\nchest Box{i}\ndoor Hall to Side{i} spends Key\n")
  }

  text
}

// Each floor has a key of its own and two doors to the next. The last key can always be wasted.
pub fn tower(floors: Size) -> Text {
  var text = "start Floor0\ngoal Roof\nroom Roof\nroom Nook\nroom Floor0\nchest Mat\nkey Gold\n"
  for i in 1..=floors {
    text.add("key Key{i} only in Box{i}\nchest Box{i}\nroom Floor{i}\n")
    text.add("door Floor{i - 1} to Floor{i} spends Key{i}\n".repeat(2))
  }

  text + "door Floor{floors} to Nook spends Gold\ndoor Floor{floors} to Roof spends Gold\n"
}
