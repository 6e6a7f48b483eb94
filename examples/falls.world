# A gorge with ledges. It has no `warp` line, so there has to be a way back from every drop.

item Rope
item Boat
item Lamp
item Pick
item 3 Heart
key 2 Sluice Key

start Camp
goal Shrine needs Lamp

room Camp
  chest Tent
  chest Wagon
  chest Firepit
room Rim
  chest Eyrie
  chest Cairn needs Pick
room Sinkhole
  chest Bones needs Lamp
room Rapids
room Lake
  chest Reeds
  chest Wreck needs Rope
room Shrine
  chest Altar

# A shortcut: the climb takes a tool, and the drop doesn't.
door Camp to Rim needs Rope or Pick
oneway Rim to Camp

# Without `needs Rope` on the way in, a player who came with the Pick would be trapped here.
oneway Rim to Sinkhole needs Rope
oneway Sinkhole to Rim needs Rope

# The river only flows one way, and anyone who's on it has the Boat to get home with.
oneway Rim to Rapids needs Boat spends Sluice Key
oneway Rapids to Lake
oneway Lake to Camp needs Boat
door Lake to Shrine spends Sluice Key
