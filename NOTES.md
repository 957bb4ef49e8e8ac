# Notes

## Rules that must always hold
1. A move succeeds exactly when every ridge has room, so no ridge is ever inside solid wood.
2. A blocked move changes nothing in the tree.
3. Every successful move can be reversed.
4. Every oak has a way out, and nothing that I do can trap the unicorn.
5. The chart shows only what my attempts have established, and forgets none of it.
6. If I follow the hints, I get out by a shortest way.
7. A walk is never blocked and gives nothing away. It leaves the chart as it was, and would be the
   same in any oak that fits my chart.
8. I can always get back to a place that I've named, by the shortest way that my chart shows.
9. Undoing a walk puts the horn and every loose layer back as they were.
10. When a hint says that my chart shows the way, `go out` from there begins with the hinted moves,
    and takes just as many moves as the hint says.
11. A hint moves nothing, and leaves my chart and my names as they were.
12. No line that I type ends the game, except `quit`.
13. Short of leaving the game, only a well-formed `new` can take my chart away.
14. `q` changes nothing: not my place, my chart, my names, my counts, or what `undo` would take back.

## Other rules that a player would notice
These are the ones that neither SPEC.md nor README.md gives.

- The horn begins one layer short of the heartwood, which stops any push. Such a push doesn't count as
  meeting solid wood.
- A blocked move also establishes that the ridges nearer the bark had room.
- `wood at 3` on the chart's last line names the shallowest wood that's known. If the move is tried,
  a shallower depth that's still unknown may be the one that resists.
- Whether a hint goes by the chart depends only on the length of the chart's way out. The player
  needn't have been free or been that way, and a longer way won't do even if it begins alike.
- Play can go on once the unicorn is free, so that the last pull can be reversed too. Asking for a
  hint there gives none, and isn't counted. The score is told each time that a typed pull or `go out`
  frees the unicorn, but not when `undo` or another walk does.
- A name is 1 to 20 letters from a to z, typed in either case and shown in lower case. `out` and
  `untried` are taken. A name that's in use moves to the new place. A place may have several names,
  and there's no limit on their number.
- A walk may go where the player hasn't been, and may pass through freedom without stopping. Of
  equally short walks, it takes the one that comes first where they first differ, in the order pull,
  push, left, right.
- Walks and `places` feel instant, even in an ancient oak with hundreds of names.
- A line that's refused changes nothing, so if one of its words isn't understood, none of its moves
  is made.
- `quit` and the end of input end the game at once, with no reply and exit code 0.
- A line that has only `q`, in either case and with any spaces around it, always gets "To leave, type
  quit. Your chart won't be saved." That isn't a question, so the next line is read as any other is.
