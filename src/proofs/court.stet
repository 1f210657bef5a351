// The lemmas behind the claims about who was on the court.
part of court

proof fn stays_on_until_named(
  period: [Play],
  team: Team,
  player: Player,
  truth: [Bool],
  done: Int,
) {
  require truth.size == period.size + 1, 0 <= done <= period.size, truth[0]
  require every i, play in period {
    if play.brings_in(team, player) { not truth[i] }
  }

  require every i, play in period { truth[i + 1] == is_on_after(play, team, player, truth[i]) }
  claim opens(period, team, player)
    or (truth[done] and every i in 0..done {
      not period[i].needs(team, player) and not period[i].brings_in(team, player)
    })

  if done > 0 { stays_on_until_named(period, team, player, truth, done - 1) }
}

proof fn crowd_is_among_openers(plays: [Play], period: [Play], team: Team, opening: Set<Player>) {
  require every player: Player { opening.has(player) == opens(period, team, player) }
  claim is_crowded(period, team) == (opening.size > 5)
  claim has_five(plays, period, team)
    == (opening.size == 5 and not is_contradicted(plays, period, team))

  prove every crowd: Set<Player> {
    if every player in crowd { opens(period, team, player) } { crowd.size <= opening.size }
  }
}

// A five has all of a lineup only if it's that lineup.
pub proof fn is_one_lineup(five: Five, names: [Player], lineup: [Player]) {
  require five.has_names(names), is_lineup(lineup)
  claim five.has_all(lineup) == (names == lineup)

  if five.has_all(lineup) { pigeonhole(lineup, player => player, names) }
}

pub proof fn a_gap_has_no_lineup(five: Five, lineup: [Player]) {
  require not five.is_complete(), is_lineup(lineup)
  claim not five.has_all(lineup)

  // Five different players can't all be among fewer than five.
  if five is :shown(players) and five.has_all(lineup) {
    pigeonhole(lineup, player => player, players.keys())
  }
}
