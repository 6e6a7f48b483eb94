# Writes dungeons in which a tool that's found too early lets the player waste a key:
# awk -v dungeons=12 -v keys=1 -v spare=0 -f dungeons.awk
#
# With two keys, the second is in the vault. `spare` chests, up to one a dungeon, are left empty.
BEGIN {
  print "room Road\nstart Road\ngoal Road"
  if (dungeons > spare) print "item " dungeons - spare " Heart"
  for (d = 1; d <= dungeons; d++) {
    print "key " keys " Key" d " only in Pot" d (keys == 2 ? ", Urn" d : "") "\nitem Tool" d
    print "room Hall" d "\nchest Pot" d "\nchest Box" d
    print "room Vault" d "\nchest Prize" d (keys == 2 ? "\nchest Urn" d : "") "\nroom Balcony" d
    print "door Road to Hall" d "\ndoor Hall" d " to Vault" d " spends Key" d
    print "door Hall" d " to Balcony" d " needs Tool" d " spends Key" d
  }
}
