# Notes

## Open questions about the spec
- **When does a loose layer turn along with the horn?** Here, only while a ridge is in it. It stays
  as it was left once the ridge has gone. If it always turned, no twist could ever line a ridge up
  with one of its notches.
- **Does the player know which layers are loose?** Here, yes, just as they know the ridges and the
  number of layers. Only the notches are hidden.
- **What is felt when several depths resist at once?** Here, only the shallowest. So a blocked move
  also establishes that the ridges nearer the bark had room.
- **May a hint use what the player hasn't learned?** Here, yes. It comes from the real tree, but it
  puts nothing on the chart.

## Rules that must always hold
1. A move succeeds exactly when every ridge has room, so no ridge is ever inside solid wood.
2. A blocked move changes nothing in the tree.
3. Every successful move can be reversed.
4. Every oak has a way out, and nothing that I do can trap the unicorn.
5. The chart shows only what my attempts have established, and forgets none of it.
6. If I follow the hints, I get out by a shortest way.
