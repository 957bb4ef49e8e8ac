# Reviews

## 2027-01-08, at 6d161c1
**No bug found.**

### For the owner to decide
- **Hints often pass over a way out that the chart shows.** This is the open question in NOTES.md.
  TICKET.md asks for the chart's way whenever there is one, but the game uses it only if it's a
  shortest way. With `--number 39`, type `aasdwasdwwaawww`, `restart` and `hint`. The reply is "Hint:
  twist left twice. Freedom is 13 moves away.", without "Your chart shows the way.", and yet `go out`
  then walks out in 15. So a player can still meet what the ticket complains of.
  - It isn't rare. A scripted player got out of oaks 0 to 59 of each age by trying untried moves, then
    restarted and asked for a hint. The chart was passed over in 25 of those 180 games: 2 young, 11 old
    and 12 ancient.
  - Following the ticket has a price too. In the worst of those games, in ancient oak 6, the chart's way
    was 18 moves longer than the shortest.

### What was tried
- About 180,000 commands in those 180 oaks, mixing moves, hints, names, walks, `undo` and `restart`, and
  playing on after freedom. Every reply matched a separate model word for word. The 14 given cases
  match their outputs too.
- Oaks 0 to 9,999 of each age. Each has its age's layers, loose layers, ridges and length of way out.
  The slowest took 0.6 s to grow.
- Odd options and lines: numbers at and past the limits, names of 20 and 21 letters, names that are
  commands, capitals, CRLF, NUL, accents, and no last newline. Also a real terminal, a full disk for the
  output, and the game piped into itself.
- A line of 2,000,000 moves, 100,000 undos, 100,000 names and a 50 MB word. Each took under a second.
- The other gaps that NOTES.md names. In young oak 12, after `a`, the chart says `pull: wood at 3`, and
  a pull is resisted at depth 2. Getting free by `undo` or `go NAME` tells no score. Both are as
  described, and do no harm.
