// Cuts a game into stints.
part proofs/stints

import ./clock
import ./court { Five }
import ./game {
  PerTeam, Play, Player, Score, Team, add_scores, is_played, is_whole_game, no_score, time_before,
}

pub data Stint {
  period: Int,
  from: clock.Reading,
  to: clock.Reading,
  fives: PerTeam<Five>,
  score: Score,
}

pub fn Stint.length(self) -> Int { @from - @to }

// The playing time since the game began, as the stint ends. `period` is the plays of its period.
pub fn Stint.elapsed_at_end(self, period: [Play]) -> Int {
  period[0].elapsed + period[0].clock - @to
}

// The play is made during the stint, or as it begins or ends.
pub spec fn Stint.reaches(self, play: Play) -> Bool {
  @period == play.period and @to <= play.clock <= @from
}

// All the time between this play and the one before it is in the stint.
pub spec fn Stint.has_time_before(self, plays: [Play], at: Int) -> Bool {
  0 < at < plays.size and @reaches(plays[at - 1]) and @reaches(plays[at])
}

// It's a free throw's, whose foul isn't known.
pub spec fn Stint.is_of_nobody(self) -> Bool {
  @from == @to and @fives.first is :disputed(_) and @fives.second is :disputed(_)
}

// How many stints have the tenth of a second that ends at this clock reading.
pub spec fn count_covering(stints: [Stint], period: Int, tenth: Int) -> Int {
  stints.count(stint => stint.period == period and stint.to <= tenth < stint.from)
}

// The points of `scorer` over the stints in which `team` had all of this group on. A group may be
// one player, or a lineup.
pub spec fn points_with(stints: [Stint], team: Team, group: [Player], scorer: Team) -> Int {
  stints.sum(stint => if stint.fives.of(team).has_all(group) { stint.score.of(scorer) } else { 0 })
}

pub spec fn time_with(stints: [Stint], team: Team, group: [Player]) -> Int {
  stints.sum(stint => if stint.fives.of(team).has_all(group) { stint.from - stint.to } else { 0 })
}

pub spec fn points_in(stints: [Stint], scorer: Team) -> Int {
  stints.sum(stint => stint.score.of(scorer))
}

// The points of `scorer`, in the first `done` plays, that count where this group was on.
pub spec fn points_counted(
  plays: [Play],
  fives: [Five],
  counted_at: [Size?],
  group: [Player],
  scorer: Team,
  done: Int,
) -> Int {
  require done <= plays.size, counted_at.size == plays.size

  if done <= 0 { return 0 }
  is_on = counted_at[done - 1] is some(owner) and owner < fives.size and fives[owner].has_all(group)
  points_counted(plays, fives, counted_at, group, scorer, done - 1)
    + if is_on { plays[done - 1].points(scorer) } else { 0 }
}

// The time before each of the first `done` plays that this group was on for.
pub spec fn time_counted(plays: [Play], fives: [Five], group: [Player], done: Int) -> Int {
  require done <= plays.size, fives.size == plays.size

  if done <= 0 { return 0 }
  time_counted(plays, fives, group, done - 1)
    + if fives[done - 1].has_all(group) { time_before(plays, done - 1) } else { 0 }
}

pub spec fn Stint.has_ten_of(self, fives: PerTeam<List<Five>>, at: Int) -> Bool {
  fives.first.get(at) == @fives.first and fives.second.get(at) == @fives.second
}

pub spec fn has_unplaced_point(plays: [Play], counted_at: [Size?]) -> Bool {
  any at, owner in counted_at {
    owner is none and at < plays.size and plays[at].score() != no_score
  }
}

// `fives` and `counted_at` have an item for each play.
pub fn build(plays: [Play], fives: PerTeam<List<Five>>, counted_at: [Size?]) -> List<Stint> {
  require fives.first.size == plays.size, fives.second.size == plays.size
  require counted_at.size == plays.size
  proved require is_whole_game(plays)

  claim every period: Int, tenth: Int {
    count_covering(result, period, tenth) == Int(is_played(plays, period, tenth))
  }

  claim every at in 0..plays.size {
    time_before(plays, at) == 0 or any stint in result {
      stint.has_time_before(plays, at) and stint.has_ten_of(fives, at)
    }
  }

  claim every stint in result {
    (stint.is_of_nobody() and has_unplaced_point(plays, counted_at))
      or any at, play in plays { stint.reaches(play) and stint.has_ten_of(fives, at) }
  }

  // No point is lost or counted twice.
  claim every scorer: Team {
    points_in(result, scorer) == plays.sum(play => play.points(scorer))
  }

  // A group's stints hold just the points that count at a play that they were on for.
  claim every team: Team, group: List<Player>, scorer: Team {
    group.is_empty()
      or points_with(result, team, group, scorer)
        == points_counted(plays, fives.of(team), counted_at, group, scorer, plays.size)
  }

  claim every team: Team, group: List<Player> {
    time_with(result, team, group) == time_counted(plays, fives.of(team), group, plays.size)
  }

  var spans = List.filled_by(plays.size, at => span_before(plays, fives, at))
  var unplaced = List<Stint>()
  for at, play in plays {
    invariant are_spans_of(spans, plays, fives)
    invariant every stint in unplaced { stint.is_of_nobody() }
    invariant unplaced.is_empty() or has_unplaced_point(plays, counted_at)
    invariant every scorer: Team {
      points_in(spans, scorer) + points_in(unplaced, scorer)
        == plays[..at].sum(it => it.points(scorer))
    }

    invariant every team: Team, group: List<Player>, scorer: Team {
      (group.is_empty() or points_with(unplaced, team, group, scorer) == 0)
        and points_with(spans, team, group, scorer)
          == points_counted(plays, fives.of(team), counted_at, group, scorer, at)
    }

    if counted_at[at] is some(owner) {
      spans[owner].score = add_scores(spans[owner].score, play.score())
    } else if play.score() != no_score {
      unplaced.push(stint_of_nobody(play))
    }
  }

  prove every period: Int, tenth: Int {
    count_covering(spans, period, tenth) == Int(is_played(plays, period, tenth))
  } by {
    spans_cover_the_game(spans, plays, fives, period, tenth, plays.size)
  }

  prove every period: Int, tenth: Int { count_covering(unplaced, period, tenth) == 0 }

  prove every team: Team, group: List<Player> {
    time_with(spans, team, group) == time_counted(plays, fives.of(team), group, plays.size)
  } by {
    spans_keep_the_time(spans, plays, fives, team, group, plays.size)
  }

  prove every team: Team, group: List<Player> { time_with(unplaced, team, group) == 0 }

  (join(spans) + unplaced).sorted_by(stint => (stint.period, -stint.from, -stint.to))
}

// The time from the play before this one, with the ten who were on for it.
fn span_before(plays: [Play], fives: PerTeam<List<Five>>, at: Int) -> Stint {
  play = plays[at]
  opens_period = at == 0 or plays[at - 1].period != play.period
  Stint {
    period: play.period,
    from: if opens_period { play.clock } else { plays[at - 1].clock },
    to: play.clock,
    fives: PerTeam { first: fives.first[at], second: fives.second[at] },
    score: no_score,
  }
}

// A free throw whose foul isn't known still counts toward the margin, but for no player.
fn stint_of_nobody(play: Play) -> Stint {
  nobody = Five.disputed(play.line)
  Stint {
    period: play.period,
    from: play.clock,
    to: play.clock,
    fives: PerTeam { first: nobody, second: nobody },
    score: play.score(),
  }
}

// Joins neighbors that have the same ten. A span with no time and no points, as between two
// substitutions in one stoppage, doesn't make a stint or break one.
fn join(spans: [Stint]) -> List<Stint> {
  proved require is_unbroken(spans)
  claim every period: Int, tenth: Int {
    count_covering(result, period, tenth) == count_covering(spans, period, tenth)
  }

  claim are_joined(result, spans, spans.size)
  claim every scorer: Team { points_in(result, scorer) == points_in(spans, scorer) }
  claim every team: Team, group: List<Player>, scorer: Team {
    points_with(result, team, group, scorer) == points_with(spans, team, group, scorer)
  }

  claim every team: Team, group: List<Player> {
    time_with(result, team, group) == time_with(spans, team, group)
  }

  var stints = List<Stint>()
  for at, span in spans {
    invariant are_joined(stints, spans, at)
    invariant every scorer: Team { points_in(stints, scorer) == points_in(spans[..at], scorer) }
    invariant if stints.last() is some(last) { at > 0 and leads_up_to(last, spans[at - 1]) }
    invariant every period: Int, tenth: Int {
      count_covering(stints, period, tenth) == count_covering(spans[..at], period, tenth)
    }

    invariant every team: Team, group: List<Player>, scorer: Team {
      points_with(stints, team, group, scorer) == points_with(spans[..at], team, group, scorer)
    }

    invariant every team: Team, group: List<Player> {
      time_with(stints, team, group) == time_with(spans[..at], team, group)
    }

    if span.length() == 0 and span.score == no_score { continue }

    if edit stints.last() is some(last)
        and last.period == span.period
        and last.fives == span.fives {
      prove every team: Team, group: List<Player> {
        last.fives.of(team).has_all(group) == span.fives.of(team).has_all(group)
      }

      last.to = span.to
      last.score = add_scores(last.score, span.score)
    } else {
      stints.push(span)
    }
  }

  stints
}
