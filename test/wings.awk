# Writes a vault that every game enters, though that's hard to see: awk -v wings=40 -f wings.awk
#
# There are gold keys for half of the wings, so the closets always leave an iron key for the vault.
# Only trying each half shows that. With `rooms=200`, the Safe is at the end of a passage behind it.
BEGIN {
  print "key " wings / 2 " Gold only in Hall\nkey " wings / 2 + 1 " Iron only in Hall"
  print "start Hall\ngoal Hall\nroom Hall"
  for (i = 0; i < wings + 2; i++) print "chest Urn" i
  print "room Vault\ndoor Hall to Vault spends Iron"
  for (i = 1; i <= rooms; i++) print "room P" i "\ndoor " (i > 1 ? "P" (i - 1) : "Vault") " to P" i
  print "chest Safe"
  for (i = 0; i < wings; i++) {
    print "room Wing" i "\ndoor Hall to Wing" i " spends Gold"
    print "room Closet" i "\ndoor Wing" i " to Closet" i " spends Iron"
  }
}
