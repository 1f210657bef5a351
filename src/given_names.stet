// Which names a game's plays give each team, since both may have the same one.
import ./game { Play, Player, Team }

// Some play gives the team this name, whether on the court or on the bench.
pub spec fn is_given(plays: [Play], team: Team, player: Player) -> Bool {
  any play in plays {
    play.needs(team, player)
      or play.brings_in(team, player)
      or play.ejects(team, player)
      or (play.team == team and play.charged == player)
  }
}

pub type GivenNames { given: Map<Team, Set<Player>>, pub readonly plays: ProofOnly<List<Play>> }
  claim are_given(@given, @plays)

spec fn are_given(given: Map<Team, Set<Player>>, plays: [Play]) -> Bool {
  every team: Team, player: Player {
    (given.get(team) is some(names) and names.has(player)) == is_given(plays, team, player)
  }
}

pub fn GivenNames.of(plays: [Play]) -> GivenNames {
  claim identical(result.plays, plays)

  var given = Map<Team, Set<Player>>()
  for at, play in plays {
    invariant are_given(given, plays[..at])

    team = play.team else continue
    edit names = given.get_or_insert(team, Set())
    names.extend(play.players())
    if play.action is :ejection(ejected) { names.add(ejected) }
    if play.charged is some(charged) { names.add(charged) }
  }

  GivenNames { given, plays: proof_only(plays) }
}

pub fn GivenNames.has(self, team: Team, player: Player) -> Bool {
  claim result == is_given(@plays, team, player)

  @given.get(team) is some(names) and names.has(player)
}
