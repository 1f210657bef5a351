// The terms and lemmas behind the claims about totals.
part of totals

spec fn is_roster_of(roster: Roster, plays: [Play], team: Team) -> Bool {
  every player: Player, period: Int {
    (roster.get(player) is some(periods) and periods.has(period))
      == is_named_in(plays, period, team, player)
  }
}

spec fn is_tallied(lineup: [Player], tally: Tally?, stints: [Stint], team: Team) -> Bool {
  (tally is not none) == has_a_stint(lineup, stints, team)
    and if is_lineup(lineup) { is_tally_of(tally else Tally {}, stints, team, lineup) }
}

spec fn gaps_in(stints: [Stint], team: Team) -> [Gap] {
  stints
    .filter(stint => not stint.fives.of(team).is_complete())
    .map(stint => Gap { period: stint.period, five: stint.fives.of(team) })
}

pub spec fn Doubts.are_of(self, game: Game, analysis: Analysis, team: Team) -> Bool {
  @are_points_certain == analysis.are_points_certain
    and identical(@gaps, gaps_in(analysis.stints, team))
    and is_roster_of(@roster, game.plays, team)
}

proof fn gaps_hide_the_same_players(
  gaps: [Gap],
  stints: [Stint],
  plays: [Play],
  team: Team,
  player: Player,
) {
  require identical(gaps, gaps_in(stints, team))
  claim (any gap in gaps { may_hide(gap.five, gap.period, plays, team, player) })
    == any stint in stints {
      may_hide(stint.fives.of(team), stint.period, plays, team, player)
    }
}

proof fn gaps_hide_the_same_lineups(
  gaps: [Gap],
  stints: [Stint],
  plays: [Play],
  team: Team,
  lineup: [Player],
) {
  require identical(gaps, gaps_in(stints, team))
  claim (any gap in gaps { may_be(gap.five, gap.period, plays, team, lineup) })
    == any stint in stints {
      may_be(stint.fives.of(team), stint.period, plays, team, lineup)
    }
}
