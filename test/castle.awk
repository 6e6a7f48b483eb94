# Writes a world with no keys: awk -v levels=25 -v step=7 -v last=0 -f castle.awk
#
# Levels of eight chests open off a castle, and there are seven Stars for each. Each later one needs
# `step` more Stars and a tool. With `last=1`, the tools keep to the levels' last chests.
BEGIN {
  print "item " 7 * levels " Star\nroom Castle\nstart Castle\ngoal Level" levels
  print "door Castle to Level1"
  for (i = 1; last && i <= levels; i++) places = places (i > 1 ? ", " : " only in ") "Box" i "x8"
  for (i = 1; i <= levels; i++) {
    print "item Tool" i places "\nroom Level" i
    for (j = 1; j <= 8; j++) print "chest Box" i "x" j
    if (i < levels) print "door Castle to Level" i + 1 " needs " step * i " Star and Tool" i
  }
}
