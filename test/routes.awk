# Writes a world with no trap, in which that's hard to see: awk -v routes=17 -f routes.awk
#
# Each route up to the one ledge needs two tools of its own, and so does a route back from below it.
BEGIN {
  print "room Camp\nstart Camp\ngoal Bottom"
  for (r = 1; r <= routes; r++) print "chest Crate" r "\nchest Sack" r
  print "room Top\nroom Bottom\noneway Top to Bottom"
  for (r = 1; r <= routes; r++) {
    print "item Boots" r "\nitem Rope" r "\nroom Up" r "\nroom Down" r
    print "door Camp to Up" r " needs Boots" r "\ndoor Up" r " to Top needs Rope" r
    print "door Bottom to Down" r " needs Boots" r "\ndoor Down" r " to Camp needs Rope" r
  }
}
