// The terms and lemmas behind the claims about a whole game.
part of analysis

spec fn is_between_periods(plays: [Play], at: Int) -> Bool {
  at == 0 or at == plays.size or (0 < at < plays.size and plays[at - 1].period != plays[at].period)
}

proof fn next_chunk_is_a_period(plays: [Play], start: Int, chunks: [List<Play>]) {
  require is_between_periods(plays, start), chunks.size > 0
  require identical(chunks, plays[start..].chunks_by(play => play.period))

  spec end = start + chunks[0].size
  claim is_between_periods(plays, end) and identical(chunks[0], plays[start..end])
  claim identical(chunks[1..], plays[end..].chunks_by(play => play.period))
  claim every at in start..end {
    period_start(plays, at) == start and period_end(plays, at) == end
  }

  prove every at in start..end { plays[at].period == plays[start].period }
  prove every at in start..end {
    period_start(plays, at) == start and period_end(plays, at) == end
  } by {
    run_is_a_period(plays, start, end, at)
  }
}

proof fn run_is_a_period(plays: [Play], start: Int, end: Int, at: Int) {
  require is_between_periods(plays, start), is_between_periods(plays, end), start <= at < end
  require every other in start..end { plays[other].period == plays[start].period }
  claim period_start(plays, at) == start
  claim period_end(plays, at) == end
}

proof fn time_is_the_logs(plays: [Play], fives: [Five], team: Team, group: [Player], done: Int) {
  require fives.size == plays.size, done <= plays.size
  require every at, five in fives { five.is_true_to(plays, team, at) }
  claim stints.time_counted(plays, fives, group, done) == time_in_log(plays, team, group, done)

  if done > 0 { time_is_the_logs(plays, fives, team, group, done - 1) }
}

proof fn points_are_the_logs(
  plays: [Play],
  fives: [Five],
  counted_at: [Size?],
  team: Team,
  group: [Player],
  scorer: Team,
  done: Int,
) {
  require fives.size == plays.size, counted_at.size == plays.size, done <= plays.size
  require every at, five in fives { five.is_true_to(plays, team, at) }
  require every at, owner in counted_at { owner == free_throws.owner_of(plays, at) }
  claim stints.points_counted(plays, fives, counted_at, group, scorer, done)
    == points_in_log(plays, team, group, scorer, done)

  if done > 0 {
    points_are_the_logs(plays, fives, counted_at, team, group, scorer, done - 1)
  }
}

proof fn stays_reported(findings: [Finding], more: [Finding], period: [Play], team: Team) {
  require is_reported(findings, period, team)
  require every finding in findings {
    any kept in more { identical(kept, finding) }
  }

  claim is_reported(more, period, team)
}

proof fn periods_stay_reported(
  findings: [Finding],
  more: [Finding],
  plays: [Play],
  team: Team,
  done: Int,
) {
  require done <= plays.size
  require every at in 0..done { is_reported(findings, period_around(plays, at), team) }
  require every finding in findings {
    any kept in more { identical(kept, finding) }
  }

  claim every at in 0..done { is_reported(more, period_around(plays, at), team) } by {
    stays_reported(findings, more, period_around(plays, at), team)
  }
}
