// Which names a game's plays give each team, since both may have the same one.
import ./game { Play, Player, Team }

// Some play gives the team this name, whether on the court or on the bench.
pub spec fn is_given(plays: [Play], team: Team, player: Player) -> Bool {
  any play in plays {
    play.needs(team, player)
      or play.brings_in(team, player)
      or play.ejects(team, player)
      or (play.team == team and play.charged == player)
  }
}

pub type GivenNames { given: Set<(Team, Player)>, pub readonly plays: ProofOnly<List<Play>> }
  claim are_given(@given, @plays)

spec fn are_given(given: Set<(Team, Player)>, plays: [Play]) -> Bool {
  every team: Team, player: Player { given.has((team, player)) == is_given(plays, team, player) }
}

pub fn GivenNames.of(plays: [Play]) -> GivenNames {
  claim identical(result.plays, plays)

  var given = Set<(Team, Player)>()
  for at, play in plays {
    invariant are_given(given, plays[..at])

    team = play.team else continue
    given.extend(play.players().map(player => (team, player)))
    if play.action is :ejection(ejected) { given.add((team, ejected)) }
    if play.charged is some(charged) { given.add((team, charged)) }
  }

  GivenNames { given, plays: proof_only(plays) }
}

pub fn GivenNames.has(self, team: Team, player: Player) -> Bool {
  claim result == is_given(@plays, team, player)

  @given.has((team, player))
}
