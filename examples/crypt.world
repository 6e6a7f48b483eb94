item Sword
item Lamp
item Heart
key 2 Bone Key

room Village
  chest Well
  chest Attic
  chest Cellar needs Lamp forbids Heart
room Crypt
  chest Urn
room Ossuary
  chest Coffin
room Throne

door Village to Crypt needs Sword or Lamp
door Crypt to Ossuary spends Bone Key
door Ossuary to Throne needs Lamp spends Bone Key

start Village
goal Throne needs Sword
