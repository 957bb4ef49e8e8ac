# Reviews

## 2027-01-08, at 6d161c1
**No bug found.**

### For the owner to decide
- **Hints often pass over a way out that the chart shows.** This is the open question in NOTES.md.
  TICKET.md asks for the chart's way whenever there is one, but the game uses it only if it's a
  shortest way. With `--number 39`, type `aasdwasdwwaawww`, `restart` and `hint`. The reply is "Hint:
  twist left twice. Freedom is 13 moves away.", without "Your chart shows the way.", and yet `go out`
  then walks out in 15. So a player can still meet what the ticket complains of.
  - It isn't rare. A scripted player got out of oaks 0 to 59 of each age by trying untried moves, then
    restarted and asked for a hint. The chart was passed over in 25 of those 180 games: 2 young, 11 old
    and 12 ancient.
  - Following the ticket has a price too. In the worst of those games, in ancient oak 6, the chart's way
    was 18 moves longer than the shortest.

### What was tried
- About 180,000 commands in those 180 oaks, mixing moves, hints, names, walks, `undo` and `restart`, and
  playing on after freedom. Every reply matched a separate model word for word. The 14 given cases
  match their outputs too.
- Oaks 0 to 9,999 of each age. Each has its age's layers, loose layers, ridges and length of way out.
  The slowest took 0.6 s to grow.
- Odd options and lines: numbers at and past the limits, names of 20 and 21 letters, names that are
  commands, capitals, CRLF, NUL, accents, and no last newline. Also a real terminal, a full disk for the
  output, and the game piped into itself.
- A line of 2,000,000 moves, 100,000 undos, 100,000 names and a 50 MB word. Each took under a second.
- The other gaps that NOTES.md names. In young oak 12, after `a`, the chart says `pull: wood at 3`, and
  a pull is resisted at depth 2. Getting free by `undo` or `go NAME` tells no score. Both are as
  described, and do no harm.

## 2027-01-08, a second review, at 38e1690
**No bug found.** This review looked where the one above didn't. That one's question about hints is
still open.

### For the owner to decide
- **One slip can lose a whole chart.** NOTES.md says that nothing is saved, and neither `q` nor `new`
  asks first. `q` is next to the move keys `w` and `a`, so `q` for `w` ends a long game at once, with
  no reply. After `new`, `undo` says "There's no move to undo." Going back by number gives the same
  oak, but a blank chart and no names. To see it with `--number 4`, type `wddssaawwddwww`, `name x`,
  `new`, `new young 4` and `go out`, which says "The chart shows no way out yet."

### What was tried
- Charting all that can be reached of oaks 20,000 to 20,059 of each age, in 5,810 untried moves. A
  blocked move never changed the place or the hint's distance, and `undo` reversed each other one. The
  drawn horn kept its shape, in the tree and in the open air.
- 10,800 hints from random places on those full charts, about half of them with the horn free. Each of
  the others went by the chart, and agreed with `go out` in its move, its repeats and its length.
- `new` at the end of each of those games, with and without an age or a number. The 324,720 replies
  after it were the same as a fresh program's, so nothing carries over.
- 10,148 numbers from 10,000 to 2^56, at each age. Every oak suits its age, and the slowest grew in
  0.4 s. In 2,000 starts with no number, oaks repeated about as often as chance would have it.
- Lines that resemble commands: `pull 3`, `twist left twice`, `go left`, `uu`, arrow keys, and 20 forms
  of `new`. Words made only of move keys, such as `sad` and `was`, are played as moves.
- In a terminal: stopping and resuming in the middle of a line, resizing, Ctrl-C, Ctrl-D and Ctrl-S.
  Also non-blocking pipes with a slow reader, closed input, and a byte-order mark.
- A file of commands that's reached through a link, or changed during play. If it's replaced or added
  to, the game plays what it held at first. If it's cut short, the game says "it's busy" and exits
  with 1.
- Long sessions: 160,000 walks and as many undos took 0.3 s, and 20,000 `new`s took 34 s. Time grew in
  step with the input, and memory stayed under 20 MB.
