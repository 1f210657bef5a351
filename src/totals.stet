// Adds up a team's stints for each of its players and lineups.
part proofs/totals

import ./analysis { Analysis, analyze, points_in_log, time_in_log }
import ./court { Five, is_lineup }
import ./game { Game, Play, Player, Team, is_whole_game }
import ./stints { Stint, points_in, points_with, time_with }

pub data Tally { time: Int = 0, scored: Int = 0, allowed: Int = 0 }

pub fn Tally.plus_minus(self) -> Int {
  claim result == @margin()

  @scored - @allowed
}

pub fn Tally.of(stint: Stint, team: Team) -> Tally {
  Tally {
    time: stint.length(),
    scored: stint.score.of(team),
    allowed: stint.score.of(team.opponent()),
  }
}

pub fn Tally.add(edit self, more: Tally) {
  @time += more.time
  @scored += more.scored
  @allowed += more.allowed
}

// The total of one player, or of five. It only counts the stints that they're known to be in.
pub data Total {
  players: List<Player>,
  spellings: List<Text>,  // As the log spells them, in order of that spelling.
  tally: Tally,
  is_certain: Bool,
}

// Each list has the best plus-minus first.
pub data Totals {
  players: List<Total>,
  lineups: List<Total>,
  unestablished: Tally?,  // The stints that are in no lineup, since their five isn't known.
}

// A five that isn't complete, and the period that it was on in.
data Gap { period: Int, five: Five }

// For each player, the periods in which the log names them.
type Roster = Map<Player, Set<Int>>

// What a game leaves in doubt for one team. It can be asked about anyone, even if the log never
// names them.
pub type Doubts { pub readonly are_points_certain: Bool, gaps: List<Gap>, roster: Roster }

pub spec fn Tally.margin(self) -> Int { @scored - @allowed }

spec fn has_a_stint(lineup: [Player], stints: [Stint], team: Team) -> Bool {
  is_lineup(lineup) and any stint in stints { stint.fives.of(team).has_all(lineup) }
}

spec fn margin_in(stints: [Stint], team: Team) -> Int {
  points_in(stints, team) - points_in(stints, team.opponent())
}

pub spec fn is_tally_of(tally: Tally, stints: [Stint], team: Team, group: [Player]) -> Bool {
  tally.time == time_with(stints, team, group)
    and tally.scored == points_with(stints, team, group, team)
    and tally.allowed == points_with(stints, team, group, team.opponent())
}

spec fn names(play: Play, team: Team, player: Player) -> Bool {
  play.needs(team, player) or play.brings_in(team, player)
}

spec fn is_named_in(plays: [Play], period: Int, team: Team, player: Player) -> Bool {
  any play in plays { play.period == period and names(play, team, player) }
}

// The log or a stint names each of them.
pub spec fn are_in_game(players: [Player], game: Game, analysis: Analysis, team: Team) -> Bool {
  every player in players {
    (any play in game.plays { names(play, team, player) })
      or any stint in analysis.stints { stint.fives.of(team).has(player) }
  }
}

// Nothing rules out that the player is one of the five's unknown ones.
spec fn may_hide(five: Five, period: Int, plays: [Play], team: Team, player: Player) -> Bool {
  not five.is_complete() and (five is :disputed(_) or not is_named_in(plays, period, team, player))
}

// The five isn't known, and might be this lineup.
spec fn may_be(five: Five, period: Int, plays: [Play], team: Team, lineup: [Player]) -> Bool {
  opaque
  not five.is_complete()
    and (every player: Player {
      if five.has(player) { lineup.has(player) }
    })
    and every player in lineup {
      five.has(player) or may_hide(five, period, plays, team, player)
    }
}

// The points are in doubt, or some stint may hide the player.
pub spec fn is_player_in_doubt(player: Player, game: Game, analysis: Analysis, team: Team) -> Bool {
  not analysis.are_points_certain or any stint in analysis.stints {
    may_hide(stint.fives.of(team), stint.period, game.plays, team, player)
  }
}

pub spec fn is_lineup_in_doubt(
  lineup: [Player],
  game: Game,
  analysis: Analysis,
  team: Team,
) -> Bool {
  not analysis.are_points_certain or any stint in analysis.stints {
    may_be(stint.fives.of(team), stint.period, game.plays, team, lineup)
  }
}

// It has the time and points of the stints that the player is known to be in. It's marked exactly
// when they're in doubt.
spec fn is_total_of_player(total: Total, game: Game, analysis: Analysis, team: Team) -> Bool {
  opaque
  [player] = total.players else return false
  is_tally_of(total.tally, analysis.stints, team, [player])
    and game.names.of(team).are_spellings(total.spellings, total.players)
    and total.is_certain == not is_player_in_doubt(player, game, analysis, team)
}

// The same, for five players.
spec fn is_total_of_lineup(total: Total, game: Game, analysis: Analysis, team: Team) -> Bool {
  opaque
  is_lineup(total.players)
    and game.names.of(team).are_spellings(total.spellings, total.players)
    and is_tally_of(total.tally, analysis.stints, team, total.players)
    and total.is_certain == not is_lineup_in_doubt(total.players, game, analysis, team)
}

spec fn is_ranked(totals: [Total]) -> Bool {
  every at in 1..totals.size {
    (above, below) = (totals[at - 1].tally, totals[at].tally)
    above.margin() > below.margin()
      or (above.margin() == below.margin() and above.time >= below.time)
  }
}

pub fn add_up(game: Game, analysis: Analysis, team: Team) -> Totals {
  claim every total in result.players { is_total_of_player(total, game, analysis, team) }
  claim every total in result.lineups { is_total_of_lineup(total, game, analysis, team) }

  // The lineups are those that have a stint, once each.
  claim every lineup: List<Player> {
    result.lineups.count(total => total.players == lineup)
      == Int(has_a_stint(lineup, analysis.stints, team))
  }

  // The stints whose five isn't known are totaled apart, and with those the lineups make the
  // margin.
  claim (result.unestablished is none)
    == every stint in analysis.stints { stint.fives.of(team).is_complete() }
  claim if result.unestablished is some(tally) {
    is_tally_of(
      tally,
      analysis.stints.filter(stint => not stint.fives.of(team).is_complete()),
      team,
      [],
    )
  }

  claim result.lineups.sum(total => total.tally.margin()) + (result.unestablished?.margin() else 0)
    == margin_in(analysis.stints, team)

  // The players are those whom the log or a stint names, once each.
  claim every player: Player {
    result.players.count(total => total.players == [player]) == Int(
      (any play in game.plays { names(play, team, player) })
        or any stint in analysis.stints { stint.fives.of(team).has(player) }
    )
  }

  claim every total in result.players { are_in_game(total.players, game, analysis, team) }
  claim every total in result.lineups { are_in_game(total.players, game, analysis, team) }
  claim is_ranked(result.players) and is_ranked(result.lineups)

  team_names = game.names.of(team)
  doubts = Doubts.of(game, analysis, team)
  gap_stints = analysis.stints.filter(stint => not stint.fives.of(team).is_complete())

  var players = List<Total>()
  player_tallies = tally_players(analysis.stints, team, doubts.roster.keys())
  prove every player: Player {
    player_tallies.has(player) == are_in_game([player], game, analysis, team)
  }

  for player, tally in player_tallies {
    invariant every total in players { is_total_of_player(total, game, analysis, team) }
    invariant every total in players { are_in_game(total.players, game, analysis, team) }
    invariant every anyone: Player {
      players.count(total => total.players == [anyone])
        == Int(player_tallies.has(anyone) and not _rest.has(anyone))
    }

    is_certain = not doubts.marks_player(player)
    spellings = team_names.spell_all([player])
    players.push(Total { players: [player], spellings, tally, is_certain })
  }

  var lineups = List<Total>()
  lineup_tallies = tally_lineups(analysis.stints, team)
  for lineup, tally in lineup_tallies {
    invariant every total in lineups { is_total_of_lineup(total, game, analysis, team) }
    invariant every total in lineups { are_in_game(total.players, game, analysis, team) }
    invariant every other: List<Player> {
      lineups.count(total => total.players == other)
        == Int(lineup_tallies.has(other) and not _rest.has(other))
    }

    invariant lineups.sum(total => total.tally.margin())
      == lineup_tallies.values()[..lineups.size].sum(it => it.margin())

    is_certain = not doubts.marks_lineup(lineup)
    row = Total { players: lineup, spellings: team_names.spell_all(lineup), tally, is_certain }
    prove is_total_of_lineup(row, game, analysis, team)
    lineups.push(row)
  }

  Totals {
    players: ranked(players),
    lineups: ranked(lineups),
    unestablished: if gap_stints.is_empty() { none } else { tally_all(gap_stints, team) },
  }
}

// From the plays to the totals: each has the time and the points that the log has its players on
// for.
pub proof fn totals_are_the_logs(game: Game, team: Team) {
  require is_whole_game(game.plays)
  claim if analyze(game) returns found and add_up(game, found, team) returns totals {
    every total in totals.players + totals.lineups {
      total.tally.time == time_in_log(game.plays, team, total.players, game.plays.size)
        and total.tally.scored
          == points_in_log(game.plays, team, total.players, team, game.plays.size)
        and total.tally.allowed
          == points_in_log(game.plays, team, total.players, team.opponent(), game.plays.size)
    }
  }
}

pub fn tally_all(stints: [Stint], team: Team) -> Tally {
  claim is_tally_of(result, stints, team, [])
  claim result.margin() == margin_in(stints, team)

  var tally = Tally {}
  for stint in stints { tally.add(Tally.of(stint, team)) }
  tally
}

fn tally_players(stints: [Stint], team: Team, everyone: [Player]) -> Map<Player, Tally> {
  claim every player: Player {
    is_tally_of(result.get(player) else Tally {}, stints, team, [player])
  }

  claim every player: Player {
    result.has(player)
      == (everyone.has(player) or any stint in stints { stint.fives.of(team).has(player) })
  }

  var tallies = Map.of(everyone, player => (player, Tally {}))
  for at, stint in stints {
    invariant every player: Player {
      is_tally_of(tallies.get(player) else Tally {}, stints[..at], team, [player])
    }

    invariant every player: Player {
      tallies.has(player)
        == (everyone.has(player)
          or any earlier in 0..at { stints[earlier].fives.of(team).has(player) })
    }

    :shown(players) = stint.fives.of(team) else continue
    spec before = tallies
    for player in players {
      invariant every anyone: Player {
        tallies.has(anyone)
          == (before.has(anyone) or (players.has(anyone) and not _rest.has(anyone)))
      }

      invariant every anyone: Player {
        is_tally_of(
          tallies.get(anyone) else Tally {},
          stints[..if players.has(anyone) and not _rest.has(anyone) { at + 1 } else { at }],
          team,
          [anyone],
        )
      }

      tallies.get_or_insert(player, Tally {}).add(Tally.of(stint, team))
    }
  }

  tallies
}

fn tally_lineups(stints: [Stint], team: Team) -> Map<List<Player>, Tally> {
  claim every lineup: List<Player> { is_tallied(lineup, result.get(lineup), stints, team) }
  claim result.values().sum(tally => tally.margin())
      + margin_in(stints.filter(stint => not stint.fives.of(team).is_complete()), team)
    == margin_in(stints, team)

  var tallies = Map<List<Player>, Tally>()
  for at, stint in stints {
    invariant every lineup: List<Player> {
      is_tallied(lineup, tallies.get(lineup), stints[..at], team)
    }

    invariant tallies.values().sum(tally => tally.margin())
        + margin_in(stints[..at].filter(it => not it.fives.of(team).is_complete()), team)
      == margin_in(stints[..at], team)

    five = stint.fives.of(team)
    prove every lineup: List<Player> {
      if is_lineup(lineup) and not five.is_complete() { not five.has_all(lineup) }
    } by {
      court.a_gap_has_no_lineup(five, lineup)
    }

    if five.is_complete() {
      players = five.names()
      prove every lineup: List<Player> {
        if is_lineup(lineup) { five.has_all(lineup) == (players == lineup) }
      } by {
        court.is_one_lineup(five, players, lineup)
      }

      tallies.get_or_insert(players, Tally {}).add(Tally.of(stint, team))
    }
  }

  tallies
}

pub fn Doubts.of(game: Game, analysis: Analysis, team: Team) -> Doubts {
  claim result.are_of(game, analysis, team)

  gaps = analysis.stints
    .filter(stint => not stint.fives.of(team).is_complete())
    .map(stint => Gap { period: stint.period, five: stint.fives.of(team) })
  Doubts {
    are_points_certain: analysis.are_points_certain,
    gaps,
    roster: roster_of(game.plays, team),
  }
}

// The points are certain, and every five is established.
pub fn Doubts.is_empty(self) -> Bool { @are_points_certain and @gaps.is_empty() }

pub fn Doubts.marks_player(self, player: Player) -> Bool {
  claim every game: Game, analysis: Analysis, team: Team {
    if @are_of(game, analysis, team) { result == is_player_in_doubt(player, game, analysis, team) }
  } by {
    gaps_hide_the_same_players(@gaps, analysis.stints, game.plays, team, player)
  }

  not @are_points_certain or @gaps.any(gap => gap.could_hide(player, @roster))
}

pub fn Doubts.marks_lineup(self, lineup: [Player]) -> Bool {
  claim every game: Game, analysis: Analysis, team: Team {
    if @are_of(game, analysis, team) { result == is_lineup_in_doubt(lineup, game, analysis, team) }
  } by {
    gaps_hide_the_same_lineups(@gaps, analysis.stints, game.plays, team, lineup)
  }

  not @are_points_certain or @gaps.any(gap => gap.could_be(lineup, @roster))
}

fn roster_of(plays: [Play], team: Team) -> Roster {
  claim is_roster_of(result, plays, team)
  claim every player: Player {
    result.has(player) == any play in plays { names(play, team, player) }
  }

  var roster = Map<Player, Set<Int>>()
  for at, play in plays {
    invariant is_roster_of(roster, plays[..at], team)
    invariant every player: Player {
      roster.has(player) == any earlier in 0..at { names(plays[earlier], team, player) }
    }

    if play.team != team { continue }
    add_to_roster(edit roster, play.players(), play.period)
  }

  roster
}

fn add_to_roster(edit roster: Roster, players: [Player], period: Int) {
  for player in players { roster.get_or_insert(player, Set()).add(period) }
}

// Whether this player might be one of the unknown ones. Unless the period is disputed, we know all
// through it where everyone that it names was.
fn Gap.could_hide(self, player: Player, roster: Roster) -> Bool {
  claim every plays: List<Play>, team: Team {
    if is_roster_of(roster, plays, team) and not @five.is_complete() {
      result == may_hide(@five, @period, plays, team, player)
    }
  }

  @five is :disputed(_) or not (roster.get(player) is some(periods) and periods.has(@period))
}

fn Gap.could_be(self, lineup: [Player], roster: Roster) -> Bool {
  claim every plays: List<Play>, team: Team {
    if is_roster_of(roster, plays, team) and not @five.is_complete() {
      result == may_be(@five, @period, plays, team, lineup)
    }
  }

  if @five is :shown(known) and not known.all(player => lineup.has(player)) { return false }
  lineup.all(player => @five.has(player) or @could_hide(player, roster))
}

fn ranked(totals: [Total]) -> List<Total> {
  claim is_ranked(result) and is_permutation(result, totals)

  totals.sorted_by(total => (-total.tally.plus_minus(), -total.tally.time, total.spellings[..]))
}
