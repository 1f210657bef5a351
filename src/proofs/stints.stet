// The terms and lemmas behind the claims about stints.
part of stints

// There's one span for each play, with the time before it and the ten who were on for that.
spec fn are_spans_of(spans: [Stint], plays: [Play], fives: PerTeam<List<Five>>) -> Bool {
  spans.size == plays.size
    and fives.first.size == plays.size
    and fives.second.size == plays.size
    and every at, span in spans {
      span.period == plays[at].period
        and span.to == plays[at].clock
        and span.from
          == (if at > 0 and plays[at - 1].period == span.period {
            plays[at - 1].clock
          } else {
            span.to
          })
        and identical(span.fives.first, fives.first[at])
        and identical(span.fives.second, fives.second[at])
    }
}

// Each span begins where the one before it ends, or in a later period.
spec fn is_unbroken(spans: [Stint]) -> Bool {
  (every span in spans { span.to <= span.from }) and every at in 1..spans.size {
    spans[at - 1].period < spans[at].period
      or (spans[at - 1].period == spans[at].period and spans[at - 1].to == spans[at].from)
  }
}

// No time passes in the span's period between the end of the stint and the end of the span.
spec fn leads_up_to(stint: Stint, span: Stint) -> Bool {
  stint.to <= stint.from
    and (stint.period < span.period or (stint.period == span.period and stint.to == span.to))
}

spec fn is_part_of(span: Stint, stint: Stint) -> Bool {
  span.period == stint.period
    and stint.to <= span.to
    and span.from <= stint.from
    and span.fives == stint.fives
}

// Each of the first `done` spans that has any time is part of a stint, and each stint has a span.
spec fn are_joined(stints: [Stint], spans: [Stint], done: Int) -> Bool {
  done <= spans.size
    and (every at in 0..done {
      spans[at].from == spans[at].to or any stint in stints { is_part_of(spans[at], stint) }
    })
    and every stint in stints {
      any at in 0..done { is_part_of(spans[at], stint) }
    }
}

// The first `done` spans cover, once each, the tenths that the clock has run through by then.
proof fn spans_cover_the_game(
  spans: [Stint],
  plays: [Play],
  fives: PerTeam<List<Five>>,
  period: Int,
  tenth: Int,
  done: Int,
) {
  require is_whole_game(plays), are_spans_of(spans, plays, fives), 0 < done <= plays.size
  claim every play in plays[..done] { play.period <= plays[done - 1].period }
  claim if 0 <= tenth < plays[done - 1].clock {
    is_played(plays[..done], plays[done - 1].period, tenth)
  }

  claim count_covering(spans[..done], period, tenth) == Int(
    is_played(plays[..done], period, tenth)
      and (period < plays[done - 1].period or tenth >= plays[done - 1].clock)
  )

  if done > 1 {
    spans_cover_the_game(spans, plays, fives, period, tenth, done - 1)
  }
}

proof fn spans_keep_the_time(
  spans: [Stint],
  plays: [Play],
  fives: PerTeam<List<Five>>,
  team: Team,
  group: [Player],
  done: Int,
) {
  require are_spans_of(spans, plays, fives), 0 <= done <= plays.size
  claim time_with(spans[..done], team, group) == time_counted(plays, fives.of(team), group, done)

  if done > 0 {
    spans_keep_the_time(spans, plays, fives, team, group, done - 1)
  }
}
