# Notes

## Open questions about the spec
- **When does a loose layer turn along with the horn?** Here, only while a ridge is in it. It stays
  as it was left once the ridge has gone. If it always turned, no twist could ever line a ridge up
  with one of its notches.
- **Does the player know which layers are loose?** Here, yes, just as they know the ridges and the
  number of layers. Only the notches are hidden.
- **What is felt when several depths resist at once?** Here, only the shallowest. So a blocked move
  also establishes that the ridges nearer the bark had room.
- **May a hint use what the player hasn't learned?** Here, yes. It comes from the real tree, but it
  puts nothing on the chart.
- **Does a push against the heartwood count as meeting solid wood?** Here, no. The score counts only
  the moves that a layer resists, since the player can see where the heartwood is.

## Rules that must always hold
1. A move succeeds exactly when every ridge has room, so no ridge is ever inside solid wood.
2. A blocked move changes nothing in the tree.
3. Every successful move can be reversed.
4. Every oak has a way out, and nothing that I do can trap the unicorn.
5. The chart shows only what my attempts have established, and forgets none of it.
6. If I follow the hints, I get out by a shortest way.

## Other rules that a player would notice
- A young oak has 5 layers (1 loose) and 2 ridges, an old one 7 (2 loose) and 3, and an ancient one
  10 (3 loose) and 4. Their shortest ways out take 12 to 16, 22 to 29 and 40 to 53 moves.
- No oak can be escaped without a push, or without turning a loose layer.
- The horn begins one layer short of the heartwood, which stops any push.
- `wood at 3` on the chart's last line names the shallowest wood that's known. If the move is tried,
  a shallower depth that's still unknown may be the one that resists.
- A line of moves stops at the first that fails or frees the horn. If a line has a word that isn't
  understood, none of it is played.
- A hint gives the first move of a shortest way out, how often to repeat it, and the moves left.
  Asking for one when the unicorn is free gives none, and isn't counted.
- Play can go on once the unicorn is free, so that the last pull can be reversed too. The score is
  told each time that a pull frees it, but not when `undo` does.
- `undo` and `restart` take moves off the final count, but keep the chart, and the counts of hints
  and of blocked moves. `new` keeps only the age, unless it's given another.
- Nothing is saved. The end of input ends the game, as `quit` does.
