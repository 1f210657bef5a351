// Works out which of a team's players were on the court at each play of a period.
import ./findings { Finding, Opener }
import ./game { Play, Player, Team }

pub const team_size = 5

pub type Five =
  // These were on the court. If they're too few, the rest are never named in the period.
  | shown(players: Set<Player>)
  // The log contradicts itself, so nobody is named. The line tells one such five from the next.
  | disputed(since_line: Int)

pub fn Five.has(self, player: Player) -> Bool { self is :shown(players) and players.has(player) }

pub fn Five.is_complete(self) -> Bool { self is :shown(players) and players.size == team_size }

// Those who are known, in the same order however they came on.
pub fn Five.names(self) -> List<Player> {
  match self {
    :shown(players) => players.keys().sorted()
    :disputed(_) => []
  }
}

pub data Rotation {
  fives: List<Five>,  // One for each play: who was on as it began.
  findings: List<Finding>,
}

pub fn follow(period: [Play], team: Team) -> Rotation {
  require period.size > 0

  openers = find_openers(period, team)
  if openers.size > team_size {
    crowded = Finding {
      line: openers[team_size].line,
      period: period[0].period,
      team,
      problem: :too_many_openers(openers),
    }

    return disputed(period, team, [crowded] + clashes(period, team, openers))
  }

  contradictions = clashes(period, team, openers)
  if not contradictions.is_empty() { return disputed(period, team, contradictions) }

  var findings = List<Finding>()
  if openers.size < team_size {
    findings.push(Finding.at(period[0], team, :too_few_openers(openers)))
  }

  Rotation { fives: replay(period, team, openers), findings }
}

// Those who do something, or leave, before they're subbed in.
fn find_openers(period: [Play], team: Team) -> List<Opener> {
  var openers = List<Opener>(), named = Set<Player>()
  for play in period {
    if play.team != team { continue }
    if play.player is some(player) and named.add(player) {
      openers.push(Opener { player, line: play.line })
    }

    if play.action is :substitution(enters) { named.add(enters) }
  }

  openers
}

// The plays that don't fit with who was on the court.
fn clashes(period: [Play], team: Team, openers: [Opener]) -> List<Finding> {
  var on_court = Set.of(openers.map(opener => opener.player)), findings = List<Finding>()
  for play in period {
    if play.team != team { continue }

    // Putting the player back on keeps one missing substitution from being reported at every play.
    if play.player is some(player) and on_court.add(player) {
      findings.push(Finding.at(play, team, :not_on_court(player)))
    }

    if play.action is :substitution(enters) and on_court.has(enters) {
      findings.push(Finding.at(play, team, :already_on_court(enters)))
    }

    substitute(edit on_court, play, team)
  }

  findings
}

fn replay(period: [Play], team: Team, openers: [Opener]) -> List<Five> {
  var on_court = Set.of(openers.map(opener => opener.player)), fives = List<Five>()
  for play in period {
    fives.push(:shown(on_court))
    substitute(edit on_court, play, team)
  }

  fives
}

fn substitute(edit on_court: Set<Player>, play: Play, team: Team) {
  if play.team == team and play.action is :substitution(enters) {
    on_court.swap_remove(play.player else panic("a substitution names who leaves"))
    on_court.add(enters)
  }
}

// Nothing shows which of the clashing rows is wrong, so none of the period is trusted.
fn disputed(period: [Play], team: Team, take findings: List<Finding>) -> Rotation {
  var since_line = period[0].line, fives = List<Five>()
  for play in period {
    fives.push(:disputed(since_line))
    if play.team == team and play.action is :substitution(_) { since_line = play.line }
  }

  Rotation { fives, findings }
}
