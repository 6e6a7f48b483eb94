# Writes a large world: awk -v dungeons=12 -v rooms=20 -v roaming=0 -f big-world.awk
#
# The dungeons stand along a road. Each is a tree of rooms with a few loops, and has its own kind of
# key, which stays inside it unless `roaming` is 1. With `ledges=1`, each has a one-way door from its
# last room down to its first.
function below(n) { state = (state * 48271) % 2147483647; return state % n }
function tool() { return "Tool" below(tools) }
function need(one_in, form) {
  if (below(one_in)) return ""
  form = below(3)
  if (form == 0) return " needs " tool()
  if (form == 1) return " needs " tool() " or " tool()
  return " needs " tool() " and (" tool() " or " tool() ")"
}

BEGIN {
  state = 1
  tools = 3 * dungeons
  for (t = 0; t < tools; t++) print "item Tool" t
  print "item " dungeons " Crystal\nstart Road0\ngoal Road0 needs " dungeons " Crystal"
  spare = -tools - dungeons
  for (d = 0; d < dungeons; d++) {
    print "room Road" d
    for (c = 0; c < 4; c++) print "chest Road" d "Box" c (c < 2 ? "" : need(2))
    if (d) print "door Road" below(d) " to Road" d need(2)
    print "door Road" d " to D" d "R0" need(2)
    locks = 0
    inside = ""
    for (r = 0; r < rooms; r++) {
      room = "D" d "R" r
      inside = inside (r ? ", " : "") room
      print "room " room "\nchest " room "Box" need(4)
      for (doors = r ? 1 + (below(8) == 0) : 0; doors > 0; doors--) {
        locked = r > rooms / 3 && below(3) == 0
        locks += locked
        parent = r - 1 - below(r < 4 ? r : 4)
        print "door D" d "R" parent " to " room need(5) (locked ? " spends Key" d : "")
      }
    }
    if (ledges) print "oneway " room " to D" d "R0"
    if (locks) print "key " locks " Key" d (roaming ? "" : " only in " inside)
    print "item Map" d " only in " inside
    spare += 4 + rooms - locks - 1
  }
  print "item " spare " Coin"
}
