// What each command promises. Each rule is given the game before and after the command, and says
// in turn what becomes of the chart and the names, the counts, and the reply.
part of session

// A line of moves may add to the chart.
spec fn has_played(before: Game, moves: [Move], after: Game, reply: [Text]) -> Bool {
  after.chart.keeps(before.chart)
    and identical(after.places, before.places)
    and has_counted_moves(before, moves, after)
    and (screen.ends_with_chart(reply, after) or ends_with_score(reply, after))
}

spec fn has_named(before: Game, name: Name, after: Game, reply: [Text]) -> Bool {
  after.chart == before.chart
    and after.places.get(name) == before.pose
    and keeps_other_names(before, name, after)
    and keeps_every_count(before, after)
    and reply.size == 1
}

spec fn has_forgotten(before: Game, name: Name, after: Game, reply: [Text]) -> Bool {
  after.chart == before.chart
    and not after.places.has(name)
    and keeps_other_names(before, name, after)
    and keeps_every_count(before, after)
    and reply.size == 1
}

spec fn has_listed_places(before: Game, after: Game, reply: [Text]) -> Bool {
  identical(after, before) and reply == story.places(after.distances())
}

// A walk's moves count as typed ones do. One that the game thought out costs a hint too.
spec fn has_walked(before: Game, destination: Destination, after: Game, reply: [Text]) -> Bool {
  if before.way_to(destination) is some(way) and way.size > 0 {
    before.is_at(destination, after.pose)
      and keeps_chart_and_names(before, after)
      and after.trail == before.trail + trails.walked(way)
      and after.bumps == before.bumps
      and after.hints == before.hints + if destination is :untried | :out { 1 } else { 0 }
      and if destination is :out {
        ends_with_score(reply, after)
      } else {
        screen.ends_with_chart(reply, after)
      }
  } else {
    has_only_replied(before, after, reply)
  }
}

spec fn has_undone(before: Game, after: Game, reply: [Text]) -> Bool {
  keeps_chart_and_names(before, after)
    and trails.drops_last_leg(before.trail, after.trail)
    and keeps_bumps_and_hints(before, after)
    and if before.trail.is_empty() { reply.size == 1 } else { screen.ends_with_chart(reply, after) }
}

// A hint moves nothing, and is counted unless the horn is free.
spec fn has_hinted(before: Game, after: Game, reply: [Text]) -> Bool {
  after.pose == before.pose
    and keeps_chart_and_names(before, after)
    and after.trail == before.trail
    and after.bumps == before.bumps
    and after.hints == before.hints + if before.pose.is_free() { 0 } else { 1 }
    and reply.size == 1
}

spec fn has_only_drawn(before: Game, after: Game, reply: [Text]) -> Bool {
  identical(after, before) and screen.ends_with_chart(reply, after)
}

spec fn has_only_replied(before: Game, after: Game, reply: [Text]) -> Bool {
  identical(after, before) and reply.size == 1
}

spec fn has_restarted(before: Game, after: Game, reply: [Text]) -> Bool {
  keeps_chart_and_names(before, after)
    and after.trail.is_empty()
    and keeps_bumps_and_hints(before, after)
    and screen.ends_with_chart(reply, after)
}

// `new` is the only command that may give up the chart.
spec fn has_begun_again(after: Game, reply: [Text]) -> Bool {
  after.places.is_empty()
    and after.trail.is_empty()
    and after.bumps == 0
    and after.hints == 0
    and screen.ends_with_chart(reply, after)
}

// The rest are the terms that the rules above use.

spec fn keeps_chart_and_names(before: Game, after: Game) -> Bool {
  after.chart == before.chart and identical(after.places, before.places)
}

spec fn keeps_other_names(before: Game, name: Name, after: Game) -> Bool {
  every other: Name {
    other == name or after.places.get(other) == before.places.get(other)
  }
}

spec fn keeps_bumps_and_hints(before: Game, after: Game) -> Bool {
  after.bumps == before.bumps and after.hints == before.hints
}

spec fn keeps_every_count(before: Game, after: Game) -> Bool {
  after.trail == before.trail and keeps_bumps_and_hints(before, after)
}

// The trail gains the first moves of the line, and stops short only if the horn was just freed or
// the next move fails. That move is counted if wood resisted it.
spec fn has_counted_moves(before: Game, moves: [Move], after: Game) -> Bool {
  made = after.trail.size - before.trail.size
  if not (0 <= made <= moves.size) { return false }

  is_freed = made > 0 and moves[made - 1] == :pull and after.pose.is_free()
  after.trail == before.trail + trails.typed(moves[..made])
    and after.hints == before.hints
    and if made == moves.size or is_freed {
      after.bumps == before.bumps
    } else if after.shape().moved(after.pose, moves[made]) is some(next) {
      not after.fits(next) and after.bumps == before.bumps + 1
    } else {
      after.bumps == before.bumps
    }
}

spec fn ends_with_score(lines: [Text], game: Game) -> Bool {
  score = story.freedom(game)
  game.pose.is_free() and lines.last_items(score.size) == score
}
