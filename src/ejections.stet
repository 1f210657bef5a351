// Who has been ejected by each point in a game.
import ./game { Play, Player, Team }

// The player has been ejected, and the clock has run since. Until it does, they may yet be subbed
// out.
pub spec fn is_ejected(plays: [Play], team: Team, player: Player, elapsed: Int) -> Bool {
  any play in plays { play.ejects(team, player) and play.elapsed < elapsed }
}
