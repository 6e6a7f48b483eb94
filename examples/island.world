# An island with three dungeons. Each hides its own keys and map, but the tools can be anywhere.

item Sword
item Lantern
item Bombs
item Grapple
item Flippers
item Bow
item Fire Rod
item Iron Gloves
item 3 Star Shard
item 5 Heart
item 5 Purse
item Shield

start Harbor
goal Observatory needs 3 Star Shard and Sword and (Bow or Fire Rod)

room Harbor
  chest Net Loft
  chest Ferry Cabin
  chest Tavern Cellar needs Lantern or Fire Rod
  chest Sunken Skiff needs Flippers
  chest Pawnshop forbids Star Shard
room Orchard
  chest Hollow Tree
  chest Beehive needs Bow or Grapple
room Marsh
  chest Heron Nest
  chest Bog Stone needs Iron Gloves
room Cliffs
  chest Gull Ledge needs Grapple
  chest Hermit
  chest Cracked Wall needs Bombs
room Lagoon
  chest Giant Clam
  chest Wreck needs Bombs or Iron Gloves
room Observatory

door Harbor to Orchard
door Orchard to Marsh needs Sword or Fire Rod
door Orchard to Cliffs needs Bombs or Iron Gloves
door Harbor to Lagoon needs Flippers
door Marsh to Lagoon needs Grapple
door Cliffs to Observatory needs Grapple and Iron Gloves

# The mill forks, so a key can be spent on the wrong side.
key 3 Mill Key only in Mill Yard, Granary, Gear Room, Mill Roof
item Mill Map only in Mill Yard, Granary, Gear Room, Mill Roof
room Mill Yard
  chest Cart
  chest Flour Sack
  chest Millrace needs Flippers
room Granary
  chest Rat Hole
  chest Rafters needs Grapple
room Gear Room
  chest Toolbox
room Mill Roof
  chest Weathervane needs Sword or Bow forbids Purse
door Orchard to Mill Yard
door Mill Yard to Granary spends Mill Key
door Mill Yard to Gear Room spends Mill Key
door Gear Room to Mill Roof spends Mill Key

# Two doors lead to the nave, so one key is enough to get in, whichever is chosen.
key 3 Abbey Key only in Cloister, Nave, Belfry
item Abbey Map only in Cloister, Nave, Belfry
room Cloister
  chest Font
room Nave
  chest Pulpit
  chest Choir
  chest Reliquary needs Lantern or Fire Rod
room Belfry
  chest Great Bell needs Bow
  chest Owl Roost
door Marsh to Cloister
door Cloister to Nave spends Abbey Key
door Cloister to Nave spends Abbey Key
door Nave to Belfry spends Abbey Key

# The forge has a back way in, and a door that only a player with the Grapple can waste a key on.
key 3 Forge Key only in Forge Gate, Smelter, Slag Pit, Anvil Hall
item Forge Map only in Forge Gate, Smelter, Slag Pit, Anvil Hall
room Forge Gate
  chest Coal Bin
  chest Guard Post
room Smelter
  chest Crucible
  chest Bellows needs Fire Rod
room Slag Pit
  chest Slag Heap
room Anvil Hall
  chest Quench Tub
  chest Great Anvil needs Sword and Iron Gloves forbids Purse
door Cliffs to Forge Gate needs Lantern
door Forge Gate to Smelter spends Forge Key
door Forge Gate to Slag Pit needs Grapple spends Forge Key
door Lagoon to Slag Pit needs Bombs and Flippers
door Smelter to Anvil Hall spends Forge Key
