// Makes one player of each NEW and its OLDs, in a game that's already been worked out. Renaming the
// plays first would change who the log is taken to put on the court, and so its other figures.
import ./analysis { Analysis }
import ./court { Five }
import ./game { Game, Team }
import ./renames { Renaming }
import ./stints { Stint }

pub data Merged { game: Game, analysis: Analysis }

// The game's players have to go by their keys.
pub fn merge(game: Game, analysis: Analysis, team: Team, renaming: Renaming) -> Merged {
  plays = game.plays.map(play => if play.team == team {
    play.with_names(key => renaming.key_for(key))
  } else {
    play
  })

  stints =
    analysis.stints.map(stint => with_five(stint, team, merge_five(stint.fives.of(team), renaming)))
  Merged { game: Game { ..game, plays }, analysis: Analysis { ..analysis, stints } }
}

fn merge_five(five: Five, renaming: Renaming) -> Five {
  :shown(players) = five else return five
  :shown(Set.of(players.keys().map(key => renaming.key_for(key))))
}

fn with_five(take stint: Stint, team: Team, take five: Five) -> Stint {
  match team {
    :first => stint.fives.first = five
    :second => stint.fives.second = five
  }

  stint
}
