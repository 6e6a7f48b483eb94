Seed 1

Placement
  Village
    Well    Lamp
    Attic   Bone Key
    Cellar  Sword
  Crypt
    Urn     Heart
  Ossuary
    Coffin  Bone Key

Spoiler guide
  Wave 1
    Take Lamp from Well in Village
    Take Bone Key from Attic in Village
  Wave 2
    Go from Village to Crypt, using Lamp
    Spend Bone Key to go from Crypt to Ossuary
    Take Sword from Cellar in Village, using Lamp
    Take Heart from Urn in Crypt
    Take Bone Key from Coffin in Ossuary
  Wave 3
    Spend Bone Key to go from Ossuary to Throne, using Lamp
    You can now win in Throne, using Sword
