# Notes

## Open questions about the spec
None.

## Rules that must always hold
1. A move succeeds exactly when every ridge has room, so no ridge is ever inside solid wood.
2. A blocked move changes nothing in the tree.
3. Every successful move can be reversed.
4. Every oak has a way out, and nothing that I do can trap the unicorn.
5. The chart shows only what my attempts have established, and forgets none of it.
6. If I follow the hints, I get out by a shortest way.
7. A walk is never blocked and gives nothing away. It leaves the chart as it was, and would be the
   same in any oak that fits my chart.
8. I can always get back to a place that I've named, by the shortest way that my chart shows.
9. Undoing a walk puts the horn and every loose layer back as they were.
10. When a hint says that my chart shows the way, `go out` from there begins with the hinted moves,
    and takes just as many moves as the hint says.
11. A hint moves nothing, and leaves my chart and my names as they were.
12. No line that I type ends the game, except `quit`.
13. Short of leaving the game, only a well-formed `new` can take my chart away.
14. `q` changes nothing: not my place, my chart, my names, my counts, or what `undo` would take back.

## Other rules that a player would notice
- A loose layer turns with the horn only while a ridge is in it, and then stays as it was left.
- The player knows the ridges, the number of layers and which are loose. Only the notches are hidden.
- When several depths resist at once, only the shallowest is felt. So a blocked move also
  establishes that the ridges nearer the bark had room.
- When the way that `go out` would walk is a shortest way out, `hint` goes by it, and adds "Your chart
  shows the way." It makes no difference whether the player has been free, or has been that way. Any
  other hint comes from the real tree, so it may use what the player hasn't learned. Either counts as
  one hint.
- A hint always goes by a shortest way out. When the chart shows only a longer way, the hint comes from
  the real tree, without "Your chart shows the way", even if the two ways begin alike.
- A push against the heartwood doesn't count as meeting solid wood. Only a move that a layer resists
  does.
- A young oak has 5 layers (1 loose) and 2 ridges, an old one 7 (2 loose) and 3, and an ancient one
  10 (3 loose) and 4. Their shortest ways out take 12 to 16, 22 to 29 and 40 to 53 moves.
- No oak can be escaped without a push, or without turning a loose layer.
- The horn begins one layer short of the heartwood, which stops any push.
- `wood at 3` on the chart's last line names the shallowest wood that's known. If the move is tried,
  a shallower depth that's still unknown may be the one that resists.
- A line of moves stops at the first that fails or frees the horn. If a line has a word that isn't
  understood, none of it is played.
- A hint gives the first move of a shortest way out, how often to repeat it, and the moves left.
  Asking for one when the unicorn is free gives none, and isn't counted.
- Play can go on once the unicorn is free, so that the last pull can be reversed too. The score is
  told each time that a typed pull or `go out` frees it, but not when `undo` or another walk does.
- `undo` and `restart` take moves off the final count, but keep the chart, the names, and the counts
  of hints and of blocked moves. `new` keeps only the age, unless it's given another.
- `new` doesn't ask first, since it has to be typed in full. Coming back to an oak by its number begins
  with a blank chart.
- A place is the horn's depth and twist, together with how every loose layer is turned.
- A name is 1 to 20 letters from a to z, typed in either case and shown in lower case. `out` and
  `untried` are taken. A name that's in use moves to the new place. A place may have several names,
  and there's no limit on their number.
- `name`, `forget`, `places` and `go` each stand alone on their line. A refusal changes nothing.
- `places fork` gets "That isn't a command", as `hint fork` does.
- A walk makes only moves that the chart calls open, and as few as it can, whether or not the player
  has been that way. Of equally short walks, it takes the one that comes first where they first
  differ, in the order pull, push, left, right. It may pass through freedom without stopping.
- A walk's moves count as typed ones do. `go untried` and `go out` each count as one hint if they make
  a move. They go by the chart, so `go out` may be longer than the way that `hint` knows.
- When the latest move on the count is a walk's last, `undo` takes back that whole walk, but not its
  hint.
- Walks and `places` feel instant, even in an ancient oak with hundreds of names.
- `quit` and the end of input end the game at once, with no reply and exit code 0.
- A line that has only `q`, in either case and with any spaces around it, always gets "To leave, type
  quit. Your chart won't be saved." That isn't a question, so the next line is read as any other is.
  `qq`, `wq` and `q w` get "That isn't a command".
