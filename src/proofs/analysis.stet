// The terms and lemmas behind the claims about a whole game.
part of analysis

spec fn is_between_periods(plays: [Play], at: Int) -> Bool {
  at == 0 or at == plays.size or (0 < at < plays.size and plays[at - 1].period != plays[at].period)
}

proof fn next_chunk_is_a_period(plays: [Play], start: Int, chunks: [List<Play>]) {
  require is_between_periods(plays, start), chunks.size > 0
  require identical(chunks, plays[start..].chunks_by(play => play.period))

  spec end = start + chunks[0].size
  claim is_between_periods(plays, end) and identical(chunks[0], plays[start..end])
  claim identical(chunks[1..], plays[end..].chunks_by(play => play.period))
  claim every at in start..end {
    period_start(plays, at) == start and period_end(plays, at) == end
  }

  prove every at in start..end { plays[at].period == plays[start].period }
}

proof fn periods_stay_reported(
  findings: [Finding],
  more: [Finding],
  plays: [Play],
  team: Team,
  done: Int,
) {
  require done <= plays.size
  require every at in 0..done { is_reported(findings, plays, period_around(plays, at), team) }
  require every finding in findings {
    any kept in more { identical(kept, finding) }
  }

  claim every at in 0..done { is_reported(more, plays, period_around(plays, at), team) }
}
