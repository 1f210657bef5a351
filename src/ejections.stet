// Who has been ejected by each point in a game.
import ./game { Play, Player, Team }

// The player has been ejected, and the clock has run since. Until it does, they may yet be subbed
// out.
pub spec fn is_ejected(plays: [Play], team: Team, player: Player, elapsed: Int) -> Bool {
  any play in plays { play.ejects(team, player) and play.elapsed < elapsed }
}

data Ejection { line: Int, elapsed: Int }

// Each player's earliest ejection in a game's plays.
pub type Ejections {
  earliest: Map<(Team, Player), Ejection>,
  pub readonly plays: ProofOnly<List<Play>>,
}
  claim are_earliest(@earliest, @plays)

spec fn are_earliest(earliest: Map<(Team, Player), Ejection>, plays: [Play]) -> Bool {
  every team: Team, player: Player, elapsed: Int {
    (earliest.get((team, player)) is some(ejection) and ejection.elapsed < elapsed)
      == is_ejected(plays, team, player, elapsed)
  }
}

pub fn Ejections.of(plays: [Play]) -> Ejections {
  claim identical(result.plays, plays)

  var earliest = Map<(Team, Player), Ejection>()
  for at, play in plays {
    // It has the earliest among the plays so far.
    invariant are_earliest(earliest, plays[..at])

    team = play.team else continue
    :ejection(player) = play.action else continue
    if earliest.get((team, player)) is some(known) and known.elapsed <= play.elapsed { continue }
    earliest[(team, player)] = Ejection { line: play.line, elapsed: play.elapsed }
  }

  Ejections { earliest, plays: proof_only(plays) }
}

// The line that ejects the player, if the clock has run since.
pub fn Ejections.line_before(self, team: Team, player: Player, elapsed: Int) -> Int? {
  claim (result is not none) == is_ejected(@plays, team, player, elapsed)

  ejection = try @earliest.get((team, player))
  if ejection.elapsed < elapsed { ejection.line } else { none }
}
