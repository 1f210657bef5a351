// Works out which of each team's players were on the court at each play of a period.
//
// A misfit is a play that needs someone who's off, or brings in someone who's on. A team's period
// is contradicted if its own rows have a misfit, a sixth opener or an ejected player on. It's
// disputed if it's contradicted, or if the other team's is and that dispute spreads to it.
part proofs/court

import ./ejections { Ejections, is_ejected }
import ./findings { Ejected, Finding, Opener, names_line }
import ./game { PerTeam, Play, Player, Team, period_around, period_start }
import ./given_names { GivenNames }
import ./spreading { is_first_to_spread, spreads_dispute }

pub const team_size = 5

type Known = Set<Player> where it.size <= team_size

pub type Five =
  // These were on the court. If they're too few, the rest are never named in the period.
  | shown(players: Known)
  // The period is disputed, so nobody is named. The line tells one such five from the next.
  | disputed(since_line: Int)

pub fn Five.has(self, player: Player) -> Bool { self is :shown(players) and players.has(player) }

pub spec fn Five.has_all(self, group: [Player]) -> Bool {
  every player in group { @has(player) }
}

pub fn Five.is_complete(self) -> Bool { self is :shown(players) and players.size == team_size }

// Five different players, in order of key.
pub spec fn is_lineup(names: [Player]) -> Bool {
  names.size == 5 and names.strictly_sorted((a, b) => a < b)
}

pub spec fn Five.has_names(self, names: [Player]) -> Bool {
  names.strictly_sorted((a, b) => a < b)
    and (names.size == 5) == @is_complete()
    and names.size <= 5
    and every player: Player { names.has(player) == @has(player) }
}

// Those who are known, in the same order however they came on.
pub fn Five.names(self) -> List<Player> {
  claim @has_names(result)

  match self {
    :shown(players) => players.keys().sorted()
    :disputed(_) => []
  }
}

// Those who are known, and then whoever the play brings in for their team.
pub fn Five.with_incoming(self, play: Play, team: Team) -> List<Player> {
  claim every player: Player {
    result.has(player) == (@has(player) or play.brings_in(team, player))
  }

  var players = @names()
  if play.team == team and play.action is :substitution(enters) { players.push(enters) }
  players
}

pub data Rotation {
  fives: List<Five>,  // One for each play: who was on as it began.
  findings: List<Finding>,
}

// The player does something, or leaves, before being subbed in.
pub spec fn opens(period: [Play], team: Team, player: Player) -> Bool {
  any at in 0..period.size {
    period[at].needs(team, player)
      and every earlier in 0..at { not period[earlier].brings_in(team, player) }
  }
}

spec fn is_on_after(play: Play, team: Team, player: Player, was_on: Bool) -> Bool {
  play.brings_in(team, player) or (was_on and not play.takes_out(team, player))
}

// The log puts the player on the court as the play at this position begins.
pub spec fn is_on(period: [Play], team: Team, player: Player, at: Int) -> Bool {
  if at <= 0 or at > period.size { return opens(period, team, player) }
  is_on_after(period[at - 1], team, player, is_on(period, team, player, at - 1))
}

// The play neither needs someone who's off nor brings in someone who's on.
pub spec fn fits(period: [Play], team: Team, at: Int) -> Bool {
  require 0 <= at < period.size

  every player: Player {
    (if period[at].needs(team, player) { is_on(period, team, player, at) })
      and (if period[at].brings_in(team, player) { not is_on(period, team, player, at) })
  }
}

// More than five players do something, or leave, before they're subbed in.
spec fn is_crowded(period: [Play], team: Team) -> Bool {
  any crowd: Set<Player> {
    crowd.size > 5 and every player in crowd { opens(period, team, player) }
  }
}

// Someone whom the game's plays have ejected is on the court at this play, or comes in at it.
spec fn defies_ejection(plays: [Play], period: [Play], team: Team, at: Int) -> Bool {
  require 0 <= at < period.size

  any player: Player {
    is_ejected(plays, team, player, period[at].elapsed)
      and (is_on(period, team, player, at) or period[at].brings_in(team, player))
  }
}

pub spec fn is_contradicted(plays: [Play], period: [Play], team: Team) -> Bool {
  opaque
  is_crowded(period, team) or any at in 0..period.size {
    not fits(period, team, at) or defies_ejection(plays, period, team, at)
  }
}

// The other team's rows contradict each other, and one of them may have changed this team's
// figures.
spec fn dispute_spreads_to(plays: [Play], period: [Play], team: Team) -> Bool {
  is_contradicted(plays, period, team.opponent())
    and any at in 0..period.size { spreads_dispute(plays, period, team.opponent(), at) }
}

pub spec fn is_disputed(plays: [Play], period: [Play], team: Team) -> Bool {
  opaque
  is_contradicted(plays, period, team) or dispute_spreads_to(plays, period, team)
}

// The team's own rows establish five players throughout the period.
pub spec fn has_five(plays: [Play], period: [Play], team: Team) -> Bool {
  opaque
  not is_contradicted(plays, period, team) and any five: Set<Player> {
    five.size == 5 and every player in five { opens(period, team, player) }
  }
}

spec fn is_first_misfit(period: [Play], team: Team, at: Int) -> Bool {
  0 <= at < period.size
    and not fits(period, team, at)
    and every earlier in 0..at { fits(period, team, earlier) }
}

// A period that lacks five has one of its lines named, and so does its first misfit.
spec fn are_own_faults_reported(
  findings: [Finding],
  plays: [Play],
  period: [Play],
  team: Team,
) -> Bool {
  opaque
  (has_five(plays, period, team) or any play in period { names_line(findings, team, play.line) })
    and every at, play in period {
      if is_first_misfit(period, team, at) { names_line(findings, team, play.line) }
    }
}

// So does a period that's only disputed by the other team's rows, at the first that spreads it.
pub spec fn is_reported(findings: [Finding], plays: [Play], period: [Play], team: Team) -> Bool {
  opaque
  are_own_faults_reported(findings, plays, period, team) and every at, play in period {
    if is_first_to_spread(plays, period, team.opponent(), at)
        and is_contradicted(plays, period, team.opponent())
        and not is_contradicted(plays, period, team) {
      names_line(findings, team, play.line)
    }
  }
}

// In a whole game's plays, the log establishes that the player is on as the one at `at` begins.
pub spec fn is_shown(plays: [Play], team: Team, player: Player, at: Int) -> Bool {
  require 0 <= at < plays.size

  period = period_around(plays, at)
  not is_disputed(plays, period, team) and is_on(period, team, player, at - period_start(plays, at))
}

// It names all those whom the log establishes at this play of the game, and nobody else.
pub spec fn Five.is_true_to(self, plays: [Play], team: Team, at: Int) -> Bool {
  0 <= at < plays.size
    and (self is :disputed(_)) == is_disputed(plays, period_around(plays, at), team)
    and every player: Player { @has(player) == is_shown(plays, team, player, at) }
}

// It has a five for each play, which is disputed or else names just those whom the log puts on.
pub spec fn Rotation.is_of(self, plays: [Play], period: [Play], team: Team) -> Bool {
  @fives.size == period.size and every at, five in @fives {
    (five is :disputed(_)) == is_disputed(plays, period, team)
      and (five is :disputed(_)
        or every player: Player { five.has(player) == is_on(period, team, player, at) })
  }
}

// `ejections` and `given` are those of the whole game.
pub fn follow(period: [Play], ejections: Ejections, given: GivenNames) -> PerTeam<Rotation> {
  require period.size > 0
  proved require identical(given.plays, ejections.plays)
  claim every team: Team { result.of(team).is_of(ejections.plays, period, team) }
  claim every team: Team {
    is_reported(result.of(team).findings, ejections.plays, period, team)
  }

  claim (result.first.findings.is_empty() and result.second.findings.is_empty())
    == (has_five(ejections.plays, period, :first) and has_five(ejections.plays, period, :second))

  first = follow_own_rows(period, :first, ejections)
  second = follow_own_rows(period, :second, ejections)
  match (first.fives[0], second.fives[0]) {
    (:disputed(_), :shown(_)) => PerTeam {
      first,
      second: spread_dispute(period, :second, second, given),
    }
    (:shown(_), :disputed(_)) => PerTeam {
      first: spread_dispute(period, :first, first, given),
      second,
    }
    else => PerTeam { first, second }
  }
}

// Disputes the team's period too, if a row of its contradicted opponent spreads that dispute.
fn spread_dispute(period: [Play], team: Team, take own: Rotation, given: GivenNames) -> Rotation {
  finding = spreading.find(period, team.opponent(), given) else return own
  disputed(period, team, own.findings + [finding])
}

// The first half of `follow`. Its fives are only `:disputed` if the period is contradicted.
pub fn follow_own_rows(period: [Play], team: Team, ejections: Ejections) -> Rotation {
  require period.size > 0
  claim result.fives.size == period.size

  // Unless the period is contradicted, it names just those whom the log puts on the court.
  claim every at, five in result.fives {
    five is :disputed(_)
      or every player: Player { five.has(player) == is_on(period, team, player, at) }
  }

  // Nobody is shown on the bench while making a play, or on the court while coming in.
  claim every at, five in result.fives { five is :disputed(_) or fits(period, team, at) }

  // Every five of a contradicted period is `:disputed`, and no other is.
  claim every five in result.fives {
    (five is :disputed(_)) == is_contradicted(ejections.plays, period, team)
  }

  // No gap or contradiction goes unreported.
  claim result.findings.is_empty() == every five in result.fives { five.is_complete() }
  claim result.findings.is_empty() == has_five(ejections.plays, period, team)
  claim are_own_faults_reported(result.findings, ejections.plays, period, team)

  openers = find_openers(period, team)
  opening = Set.of(names_of(openers))
  proof crowd_is_among_openers(ejections.plays, period, team, opening)
  if opening.size > team_size {
    crowded = Finding {
      line: openers[team_size].line,
      period: period[0].period,
      team,
      problem: :too_many_openers(openers),
    }

    return disputed(period, team, [crowded] + find_misfits(period, team, opening))
  }

  misfits = find_misfits(period, team, opening)
  if not misfits.is_empty() { return disputed(period, team, misfits) }

  fives = replay(period, team, opening)
  if find_ejected(period, team, fives, ejections) is some(finding) {
    return disputed(period, team, [finding])
  }

  var findings = List<Finding>()
  if opening.size < team_size {
    findings.push(Finding.at(period[0], team, :too_few_openers(openers)))
  }

  Rotation { fives, findings }
}

// Those who do something, or leave, before they're subbed in.
fn find_openers(period: [Play], team: Team) -> List<Opener> {
  claim every player: Player { names_of(result).has(player) == opens(period, team, player) }
  claim every opener in result {
    any play in period { play.line == opener.line }
  }

  var openers = List<Opener>(), named = Set<Player>()
  for at, play in period {
    invariant every player: Player {
      names_of(openers).has(player) == opens(period[..at], team, player)
    }

    invariant every player: Player {
      named.has(player) == any earlier in 0..at {
        period[earlier].needs(team, player) or period[earlier].brings_in(team, player)
      }
    }

    if play.team != team { continue }
    if play.player is some(player) and named.add(player) {
      openers.push(Opener { player, line: play.line })
    }

    if play.action is :substitution(enters) { named.add(enters) }
  }

  openers
}

fn names_of(openers: [Opener]) -> List<Player> { openers.map(opener => opener.player) }

// A problem for each play that doesn't fit with who was on the court.
fn find_misfits(period: [Play], team: Team, opening: Set<Player>) -> List<Finding> {
  proved require every player: Player { opening.has(player) == opens(period, team, player) }

  claim result.is_empty() == every at in 0..period.size { fits(period, team, at) }
  claim if result.first() is some(first) {
    first.team == team and any at, play in period {
      is_first_misfit(period, team, at) and play.line == first.line
    }
  }

  var on_court = copy opening, findings = List<Finding>()
  for at, play in period {
    invariant findings.is_empty() == every earlier in 0..at { fits(period, team, earlier) }
    invariant if findings.first() is some(first) {
      first.team == team and any earlier in 0..at {
        is_first_misfit(period, team, earlier) and period[earlier].line == first.line
      }
    }

    invariant if findings.is_empty() {
      every player: Player { on_court.has(player) == is_on(period, team, player, at) }
    }

    if play.team != team { continue }

    // Putting the player back on keeps one missing substitution from being reported at every play.
    if play.player is some(player) and on_court.add(player) {
      findings.push(Finding.at(play, team, :not_on_court(player)))
    }

    if play.action is :substitution(enters) and on_court.has(enters) {
      findings.push(Finding.at(play, team, :already_on_court(enters)))
    }

    substitute(edit on_court, play, team)
  }

  findings
}

fn replay(period: [Play], team: Team, opening: Set<Player>) -> List<Five> {
  proved require every player: Player { opening.has(player) == opens(period, team, player) }

  proved require every at in 0..period.size { fits(period, team, at) }
  claim result.size == period.size
  claim every five in result { five is :shown(players) and players.size == opening.size }

  claim every at, five in result {
    every player: Player { five.has(player) == is_on(period, team, player, at) }
  }

  var on_court = copy opening, fives = List<Five>()
  for at, play in period {
    invariant fives.size == at and on_court.size == opening.size
    invariant every player: Player { on_court.has(player) == is_on(period, team, player, at) }
    invariant every five in fives { five is :shown(players) and players.size == on_court.size }
    invariant every earlier, five in fives {
      every player: Player { five.has(player) == is_on(period, team, player, earlier) }
    }

    fives.push(:shown(on_court))
    substitute(edit on_court, play, team)
  }

  fives
}

fn substitute(edit on_court: Set<Player>, play: Play, team: Team) {
  if play.team == team and play.action is :substitution(enters) {
    on_court.swap_remove(play.player else panic("a substitution names who leaves"))
    on_court.add(enters)
  }
}

// The first play that has an ejected player on the court, or brings one in.
fn find_ejected(period: [Play], team: Team, fives: [Five], ejections: Ejections) -> Finding? {
  require fives.size == period.size
  proved require every at, five in fives {
    every player: Player { five.has(player) == is_on(period, team, player, at) }
  }

  claim (result is not none)
    == any at in 0..period.size { defies_ejection(ejections.plays, period, team, at) }
  claim if result is some(finding) {
    finding.team == team and any play in period { play.line == finding.line }
  }

  for at, play in period {
    invariant every earlier in 0..at { not defies_ejection(ejections.plays, period, team, earlier) }

    ejected = fives[at].with_incoming(play, team).filter_map(player => Ejected {
      player,
      line: try ejections.line_before(team, player, play.elapsed),
      comes_in: play.brings_in(team, player),
    })

    if not ejected.is_empty() { return Finding.at(play, team, :on_after_ejection(ejected)) }
  }

  none
}

// Nothing shows which row is the wrong one, so none of the period is trusted.
fn disputed(period: [Play], team: Team, take findings: List<Finding>) -> Rotation {
  var since_line = period[0].line, fives = List<Five>()
  for play in period {
    fives.push(:disputed(since_line))
    if play.is_sub_by(team) { since_line = play.line }
  }

  Rotation { fives, findings }
}

// Nobody is guessed. If `truth` is whether a player was really on at each play, and the log is true
// to that, then they were on wherever the log is taken to put them on.
pub proof fn nobody_is_guessed(period: [Play], team: Team, player: Player, truth: [Bool], at: Int) {
  require truth.size == period.size + 1, 0 <= at < period.size
  require every i, play in period {
    if play.needs(team, player) { truth[i] }
  }

  require every i, play in period { truth[i + 1] == is_on_after(play, team, player, truth[i]) }
  claim if is_on(period, team, player, at) { truth[at] }

  // An opener was really on from the start, since nothing brought them in before they were needed.
  // From there, each substitution changes both in the same way.
  if at > 0 { nobody_is_guessed(period, team, player, truth, at - 1) }
}

// Nobody is left out either. If a true log names the player anywhere in the period, then they were
// off wherever it's taken to have them off. So they can't be one of a gap's unknown players.
pub proof fn a_named_player_is_never_hidden(
  period: [Play],
  team: Team,
  player: Player,
  truth: [Bool],
  at: Int,
) {
  require truth.size == period.size + 1, 0 <= at < period.size
  require any play in period { play.needs(team, player) or play.brings_in(team, player) }
  require every i, play in period {
    if play.brings_in(team, player) { not truth[i] }
  }

  require every i, play in period { truth[i + 1] == is_on_after(play, team, player, truth[i]) }
  claim if truth[at] { is_on(period, team, player, at) }

  if at > 0 {
    a_named_player_is_never_hidden(period, team, player, truth, at - 1)
  } else if truth[0] {
    stays_on_until_named(period, team, player, truth, period.size)
  }
}

// Once the clock has run on from an ejection, the player is never shown on the court again. So they
// get no more time or points, in that period or any other.
pub proof fn nobody_plays_on_after_an_ejection(plays: [Play], team: Team, player: Player, at: Int) {
  require 0 <= at < plays.size, is_ejected(plays, team, player, plays[at].elapsed)
  claim not is_shown(plays, team, player, at)
}
